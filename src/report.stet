// Puts together the four lists that are printed for one proposal.
import printf
import ./extract { Extract, covers, keeps_each_place }
import ./impact
import ./lists/collision_list
import ./lists/held_list { names_and_ids }
import ./lists/index_list { places_in_index }
import ./lists/ways_back_list { WayCount }
import ./proposal { Proposal }
import ./register { Place }

pub type Report { pub readonly title: Text, pub readonly extract: Extract }

pub fn Report.new(title: Str, take extract: Extract) -> Report {
  claim identical(result.extract, old extract)

  Report { title: printf.replace_control_chars(title), extract }
}

pub fn Report.details(self, max_ways: WayCount) -> Text {
  [
    "== {@title} ==\n",
    index_list.section(@extract),
    collision_list.section(@extract),
    ways_back_list.section(@extract, max_ways),
    held_list.section(@extract),
  ].join("\n")
}

// Every place of the region is either in the index or held for review, and only once. The held
// ones are written as `held_list.held_rows` claims them, since it asks Python for its reasons.
pub proof fn each_place_is_listed_once(extract: Extract, places: [Place], proposal: Proposal) {
  claim if impact.assess(places, proposal) returns whole
      and identical(extract.whole, whole)
      and index_list.index_rows(extract) returns rows {
    is_permutation(
      places_in_index(rows) + names_and_ids(extract.held),
      names_and_ids(places.filter(place => covers(extract.region, place))),
    )
  }

  if impact.assess(places, proposal) returns whole
      and identical(extract.whole, whole)
      and index_list.index_rows(extract) returns rows {
    impact.no_place_goes_missing(places, proposal)
    keeps_each_place(extract, places)
    indexed = extract.indexed().map(entry => entry.place)
    prove places_in_index(rows) == names_and_ids(indexed)
    permutation_map(
      indexed + extract.held,
      places.filter(place => covers(extract.region, place)),
      place => (place.name, place.id),
    )
  }
}
