// Words the findings.
part extract, proofs/report

import printf
import ./alphabet { Alphabet }
import ./characters { Lookalike, UnicodeData }
import ./collisions
import ./columns { Column, left, right }
import ./conversion { Reversibility }
import ./impact { Entry, Impact }
import ./movement
import ./proposal { Proposal }
import ./register { Place }

// How many other ways back to list for a name.
pub type WayCount = Int where 1 <= it <= 1_000_000_000

// What's reported about one proposal. The findings are always those of the whole register, and a
// region only decides which of them are listed and counted.
pub type Report {
  title: Text,
  region: Text?,
  impact: Impact,
  collisions: List<List<Entry>>,
  is_refiled: List<Bool>,  // For each position in the index.
}
  claim collisions.are_collisions(@collisions, @impact.entries)
  claim movement.is_fewest(@is_refiled, @impact.index)

spec fn Report.merges(self, entry: Entry) -> Bool { collisions.merges(entry, @impact.entries) }

pub fn Report.new(title: Str, take impact: Impact, region: Text? = none) -> Report {
  claim identical(result.impact, old impact) and result.region == region

  is_refiled = movement.to_refile(impact.index)
  Report {
    title: printf.replace_control_chars(title),
    region,
    collisions: collisions.find(impact.entries),
    impact,
    is_refiled,
  }
}

fn Report.covers(self, place: Place) -> Bool {
  // The claims call this, so a change here would otherwise change them too.
  claim if @region is some(region) { result == (place.region == region) } else { result }

  @region is none or place.region == @region
}

spec fn Report.covers_position(self, position: Int) -> Bool {
  was = @impact.index.get(position) else return false
  entry = @impact.entries.get(was) else return false
  @covers(entry.place)
}

// Where the places that it covers are in the whole index.
spec fn Report.positions(self) -> [Int] {
  range_list(0, @impact.index.size).filter(position => @covers_position(position))
}

fn Report.covered_positions(self) -> List<Int> {
  claim result == @positions()

  List
    .filled_by(@impact.index.size, position => position)
    .filter(position => @covers(@impact.entries[@impact.index[position]].place))
}

fn Report.merged_names(self) -> Set<Text> {
  claim every entry in @impact.entries { result.has(entry.new_name()) == @merges(entry) }

  Set.of(@collisions.map(group => copy group[0].new_name()))
}

// Takes the whole register's places, since one with an unclear region could be any office's.
pub fn region_heading(region: Str, places: [Place]) -> Text {
  var heading = "Region: {printf.replace_control_chars(region)}\n"
  unclear = register.with_unclear_region(places)
  if unclear.first() is some(first) {
    id = printf.replace_control_chars(first.id)
    heading.add("Places with an unclear region: {unclear.size} (the first is {id})\n")
  }

  heading
}

// Sets the proposals side by side.
pub fn comparison(reports: [Report]) -> Text {
  layout = [
    Column { ..left("Table"), fits_every_cell: true },
    right("Converted"),
    right("Held"),
    right("Merged"),
    right("Reversible"),
    right("Not reversible"),
    right("Moved"),
    right("To refile"),
  ]
  section("Comparison", layout, reports.map(report => report.totals()))
    + reports.filter_map(report => report.note_on_dropped()).join("")
}

fn Report.totals(self) -> List<Text> {
  // Of the rows of the register that it covers, each number counts those that its heading
  // describes.
  claim result == [
    @title,
    "{@impact.entries.count(entry => @covers(entry.place))}",
    "{@impact.held.count(place => @covers(place))}",
    "{@impact.entries.count(entry => @covers(entry.place) and @merges(entry))}",
    "{@impact.entries.count(entry => @covers(entry.place) and entry.reversibility is :reversible)}",
    "{@impact.entries.count(entry => @covers(entry.place) and entry.reversibility is not :reversible)}",
    "{@positions().count(position => @impact.index.get(position) != position)}",
    "{@positions().count(position => @is_refiled.get(position) == true)}",
  ]

  merged_names = @merged_names()
  converted = @impact.entries.count(entry => @covers(entry.place))
  held = @impact.held.count(place => @covers(place))
  merged =
    @impact.entries.count(entry => @covers(entry.place) and merged_names.has(entry.new_name()))
  reversible = @count_with_verdict(:reversible)
  positions = @covered_positions()
  moved = positions.count(position => @impact.index[position] != position)
  refiled = positions.count(position => @is_refiled[position])

  prove merged == @impact.entries.count(entry => @covers(entry.place) and @merges(entry))
  prove reversible
    == @impact.entries.count(entry => @covers(entry.place) and entry.reversibility is :reversible)
  prove converted - reversible == @impact.entries.count(
    entry => @covers(entry.place) and entry.reversibility is not :reversible
  )
  prove moved == @positions().count(position => @impact.index.get(position) != position)
  prove refiled == @positions().count(position => @is_refiled.get(position) == true)

  counts = [converted, held, merged, reversible, converted - reversible, moved, refiled]
  [@title] + counts.map(count => "{count}")
}

fn Report.count_with_verdict(self, reversibility: Reversibility) -> Int {
  @impact.entries.count(entry => @covers(entry.place) and entry.reversibility == reversibility)
}

fn Report.note_on_dropped(self) -> Text? {
  dropped = @impact.proposal.dropped_letters()
  if dropped.is_empty() { return none }
  only_doubt = @count_with_verdict(:could_hide_letter)
  "{@title} drops {dropped.join(" and ")}, so no name is reversible. "
    + "For {only_doubt.with_noun("name", "names")}, that is the only doubt.\n"
}

pub fn Report.details(self, max_ways: WayCount) -> Text {
  [
    "== {@title} ==\n",
    @index_section(),
    @collisions_section(),
    @ways_back_section(max_ways),
    @held_section(),
  ].join("\n")
}

fn section(title: Str, layout: [Column], take rows: List<List<Text>>) -> Text {
  if rows.is_empty() { "{title}: none\n" } else { "{title}\n{columns.format(layout, rows)}" }
}

table verdict(reversibility: Reversibility) -> Str {
  :reversible        => "reversible"
  :loses_letter      => "loses a letter"
  :ambiguous         => "ambiguous"
  :could_hide_letter => "could hide a letter"
}

fn Report.index_section(self) -> Text {
  layout = [right("No."), right("Was"), left("Latin"), left("Name"), left("ID"), left("Notes")]
  section("Index", layout, @index_rows())
}

spec fn are_notes(
  notes: [u8],
  reversibility: Reversibility,
  merges: Bool,
  is_refiled: Bool,
) -> Bool {
  notes
      == verdict(reversibility).bytes
        + (if merges { ", merges" } else { "" }).bytes
        + (if is_refiled { ", refile" } else { "" }).bytes
    and notes.starts_with("reversible") == (reversibility is :reversible)
}

spec fn Report.is_index_row(self, row: [Text], position: Int) -> Bool {
  was = @impact.index.get(position) else return false
  entry = @impact.entries.get(was) else return false
  row is [number, old_number, latin, name, id, notes]
    and number == "{position + 1}"
    and old_number == "{was + 1}"
    and latin == entry.latin
    and name == entry.place.name
    and id == entry.place.id
    and are_notes(notes, entry.reversibility, @merges(entry), @is_refiled.get(position) == true)
}

fn Report.index_rows(self) -> List<List<Text>> {
  claim result.size == @positions().size
  claim every at, row in result { @is_index_row(row, @positions()[at]) }

  merged = @merged_names()
  positions = @covered_positions()
  var rows = List<List<Text>>()
  for at, position in positions {
    invariant rows.size == at and every done, row in rows { @is_index_row(row, positions[done]) }

    was = @impact.index[position]
    entry = @impact.entries[was]
    notes = notes_on(entry.reversibility, merged.has(entry.new_name()), @is_refiled[position])
    rows.push(["{position + 1}", "{was + 1}", entry.latin, entry.place.name, entry.place.id, notes])
  }

  rows
}

// If a row's notes say "reversible", no spelling but the name in that row gives the row's Latin.
pub proof fn reversible_row_has_one_source(report: Report, at: Int, other: [Char]) {
  claim if report.index_rows().get(at) is some([_, _, latin, name, _, notes]) {
    if notes.starts_with("reversible") and report.impact.proposal.table.convert(other) == latin {
      other == name.char_list()
    }
  }

  table = report.impact.proposal.table
  if report.positions().get(at) is some(position)
      and report.impact.index.get(position) is some(was) {
    entry = report.impact.entries[was]
    if entry.reversibility is :reversible and table.maps(other) {
      conversion.verdict_has_one_source(table, entry.place.name.char_list(), other)
    }
  }
}

fn notes_on(reversibility: Reversibility, merges: Bool, is_refiled: Bool) -> Text {
  claim are_notes(result, reversibility, merges, is_refiled)

  var notes = copy verdict(reversibility)
  if merges { notes.add(", merges") }
  if is_refiled { notes.add(", refile") }
  notes
}

fn Report.collisions_section(self) -> Text {
  section("Collisions", [left("Latin"), left("Name"), left("ID")], @collision_rows())
}

// What a reader takes from a row: whether a new group starts there, and the name and its id.
spec fn read_collision_row(row: [Text]) -> (Bool, Text, Text)? {
  if row is [label, name, id] { (label.size > 0, name, id) } else { none }
}

spec fn group_as_read(group: [Entry]) -> [(Bool, Text, Text)?] {
  range_list(0, group.size).map(at => some((at == 0, group[at].place.name, group[at].place.id)))
}

// Names that become identical are always reported together, even across a region's border. So a
// collision is listed whole if it has any place that the report covers.
fn Report.lists_collision(self, group: [Entry]) -> Bool {
  claim result == any entry in group { @covers(entry.place) }

  group.any(entry => @covers(entry.place))
}

fn Report.collision_rows(self) -> List<List<Text>> {
  // Each collision's places are in consecutive rows, of which just the first has a label.
  claim result.map(row => read_collision_row(row))
    == @collisions.filter(group => @lists_collision(group)).flat_map(group => group_as_read(group))

  var rows = List<List<Text>>()
  for done, group in @collisions {
    invariant rows.map(row => read_collision_row(row))
      == @collisions[..done]
        .filter(earlier => @lists_collision(earlier))
        .flat_map(earlier => group_as_read(earlier))

    if not @lists_collision(group) { continue }
    spec above = rows.map(row => read_collision_row(row))
    for at, entry in group {
      invariant rows.map(row => read_collision_row(row)) == above + group_as_read(group)[..at]

      rows.push([if at == 0 { group_label(entry) } else { "" }, entry.place.name, entry.place.id])
    }
  }

  rows
}

// An empty cell would seem to continue the group above it.
fn group_label(first: Entry) -> Text {
  if first.new_name().is_empty() { "(blank)" } else { first.new_name() }
}

fn Report.ways_back_section(self, max_ways: WayCount) -> Text {
  layout = [left("Latin"), left("Name"), left("ID"), left("Also reads as")]
  section("More than one way back", layout, @ways_back_rows(max_ways))
}

spec fn Report.cells_if_doubted(self, was: Int) -> [[Text]] {
  entry = @impact.entries.get(was) else return []
  if entry.reversibility is :reversible or not @covers(entry.place) {
    []
  } else {
    [[entry.latin, entry.place.name, entry.place.id]]
  }
}

fn Report.ways_back_rows(self, max_ways: WayCount) -> List<List<Text>> {
  claim never panics

  // There's one row for each name that it covers and that isn't reversible, in the index's order.
  claim result.map(row => row.first_items(3))
    == @impact.index.flat_map(was => @cells_if_doubted(was))

  dropped = @impact.proposal.dropped_letters().join(" or ")
  var rows = List<List<Text>>()
  for position, was in @impact.index {
    invariant rows.map(row => row.first_items(3))
      == @impact.index[..position].flat_map(done => @cells_if_doubted(done))

    entry = @impact.entries[was]
    if entry.reversibility is :reversible or not @covers(entry.place) { continue }
    others = @other_ways_back(entry, max_ways) else "perhaps another spelling with {dropped}"
    rows.push([entry.latin, entry.place.name, entry.place.id, others])
  }

  rows
}

// Returns none if all the others have a dropped letter.
fn Report.other_ways_back(self, entry: Entry, max_ways: WayCount) -> Text? {
  // One may be the name itself, and one more shows whether the list is complete.
  found = @impact.proposal.table.ways_back(entry.latin, max_ways + 2)
    .map(way => way.map(letter => "{letter}").join(""))
  others = found.filter(way => way != entry.place.name and not way.is_blank())
  if others.is_empty() { return none }
  listed = others.first_items(max_ways).join(" | ")
  if others.size > max_ways { "{listed} | and more" } else { listed }
}

fn Report.held_section(self) -> Text {
  section("Held for review", [left("Name"), left("ID"), left("Reason")], @held_rows())
}

// A row with no id gives another reason for the place above it.
spec fn place_in(row: [Text]) -> [(Text, Text)] {
  if row is [name, id, _] and id.size > 0 { [(name, id)] } else { [] }
}

// The name and id of each of these places that it covers.
spec fn Report.covered_among(self, places: [Place]) -> [(Text, Text)] {
  places.filter(place => @covers(place)).map(place => (place.name, place.id))
}

fn Report.held_rows(self) -> List<List<Text>> {
  // Every held place that it covers is listed once, in the register's order, and no other.
  claim result.flat_map(row => place_in(row)) == @covered_among(@impact.held)
  claim every row in result { place_in(row).size == 1 or row is ["", "", _] }

  var rows = List<List<Text>>()
  for done, place in @impact.held {
    invariant rows.flat_map(row => place_in(row)) == @covered_among(@impact.held[..done])

    if not @covers(place) { continue }
    for at, reason in @reasons_to_hold(place.name) {
      invariant rows.flat_map(row => place_in(row))
        == @covered_among(@impact.held[..done + min(at, 1)])

      rows.push(if at == 0 { [place.name, place.id, reason] } else { ["", "", reason] })
    }
  }

  rows
}

// A source alphabet can't have a Latin letter, so every lookalike is among the unmapped characters.
fn Report.reasons_to_hold(self, name: Str) -> List<Text> {
  // A held name that had no reason would have no row.
  claim result.size > 0 or (name.size > 0 and @impact.proposal.table.maps(name.char_list()))

  if name.is_empty() { return ["the name is blank"] }
  lookalikes = UnicodeData.lookalikes(name)
  unmapped = Set.of(@impact.proposal.table.unmapped(name.char_list()))
  unmapped.map(character => match lookalikes.first_where(found => found.typed == character) {
    some(lookalike) => explain(lookalike, @impact.proposal.source)
    none => "unmapped {characters.describe(character)}"
  })
}

fn explain(lookalike: Lookalike, source: Alphabet) -> Text {
  typed = characters.describe(lookalike.typed)
  if lookalike.resembles is some(cyrillic) and source.has_letter("{cyrillic}") {
    "lookalike {typed}, perhaps for the Cyrillic {cyrillic}"
  } else {
    "{typed} in a Cyrillic word"
  }
}
