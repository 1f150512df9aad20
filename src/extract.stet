// What an office can rely on in its region's part of the report.
part of report

// The name and id in each row of the index.
spec fn places_in_index(rows: [List<Text>]) -> [(Text, Text)] {
  rows.flat_map(row => if row is [_, _, _, name, id, _] { [(name, id)] } else { [] })
}

// Every place of the region is either in the index or held for review, and only once. The held
// ones are written as `held_rows` claims them, since it asks Python for its reasons.
pub proof fn each_place_is_listed_once(report: Report, places: [Place], proposal: Proposal) {
  claim if impact.assess(places, proposal) returns whole
      and identical(report.impact, whole)
      and report.index_rows() returns rows {
    is_permutation(
      places_in_index(rows) + report.covered_among(report.impact.held),
      report.covered_among(places),
    )
  }

  if impact.assess(places, proposal) returns whole
      and identical(report.impact, whole)
      and report.index_rows() returns rows {
    impact.no_place_goes_missing(places, proposal)
    index_has_covered_places(report, rows, report.impact.index.size)
    listed = report.impact.indexed() + report.impact.held
    prove places_in_index(rows) + report.covered_among(report.impact.held)
      == report.covered_among(listed)
    permutation_filter(listed, places, place => report.covers(place))
    permutation_map(
      listed.filter(place => report.covers(place)),
      places.filter(place => report.covers(place)),
      place => (place.name, place.id),
    )
  }
}

// A place's row in the index says just what it says in the whole report.
pub proof fn row_is_unchanged(title: Str, findings: Impact, region: Text, at: Int) {
  claim if Report(title, findings, region) returns extract
      and Report(title, findings) returns whole
      and extract.index_rows() returns rows
      and whole.index_rows() returns all_rows {
    if rows.get(at) is some(row) { all_rows.get(extract.positions()[at]) == row }
  }
}

// An office is shown every name that one of its own merges with, wherever that place is.
pub proof fn no_collision_is_parted(report: Report, own: Entry, other: Entry) {
  require report.impact.entries.has(own), report.impact.entries.has(other)
  require report.covers(own.place)
  require own.new_name() == other.new_name(), own.place.name != other.place.name
  claim any group in report.collisions {
    report.lists_collision(group) and group.has(own) and group.has(other)
  }

  if report.collisions.first_where(group => group[0].new_name() == own.new_name()) is some(group) {
    collisions.group_is_whole(group, report.impact.entries, own)
  }
}
