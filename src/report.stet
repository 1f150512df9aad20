// Words the findings.
import printf
import ./characters { Lookalike, UnicodeData }
import ./collisions
import ./columns { Column, left, right }
import ./conversion { Reversibility }
import ./impact { Entry, Impact }
import ./movement

// How many other ways back to list for a name.
pub type WayCount = Int where 1 <= it <= 1_000_000_000

// What's reported about one proposal.
pub type Report {
  title: Text,
  impact: Impact,
  collisions: List<List<Entry>>,
  is_refiled: List<Bool>,  // For each position in the index.
}

pub fn Report.new(title: Str, take impact: Impact) -> Report {
  is_refiled = movement.to_refile(impact.index)
  Report {
    title: printf.replace_control_chars(title),
    collisions: collisions.find(impact.entries),
    impact,
    is_refiled,
  }
}

// Sets the proposals side by side.
pub fn comparison(reports: [Report]) -> Text {
  layout = [
    left("Table"),
    right("Converted"),
    right("Held"),
    right("Merged"),
    right("Reversible"),
    right("Not reversible"),
    right("Moved"),
    right("To refile"),
  ]
  section("Comparison", layout, reports.map(report => report.totals()))
    + reports.filter_map(report => report.note_on_dropped()).join("")
}

fn Report.totals(self) -> List<Text> {
  converted = @impact.entries.size
  reversible = @impact.entries.count(entry => entry.reversibility is :reversible)
  merged = @collisions.sum(group => group.size)
  refiled = @is_refiled.count(is_refiled => is_refiled)
  var moved = 0
  for position, was in @impact.index {
    if position != was { moved += 1 }
  }

  counts = [
    converted,
    @impact.held.size,
    merged,
    reversible,
    converted - reversible,
    moved,
    refiled,
  ]
  [@title] + counts.map(count => "{count}")
}

fn Report.note_on_dropped(self) -> Text? {
  dropped = @impact.proposal.dropped_letters()
  if dropped.is_empty() { return none }
  only_doubt = @impact.entries.count(entry => entry.reversibility is :could_hide_letter)
  "{@title} drops {dropped.join(" and ")}, so no name is reversible. "
    + "For {only_doubt.with_noun("name", "names")}, that is the only doubt.\n"
}

pub fn Report.details(self, max_ways: WayCount) -> Text {
  [
    "== {@title} ==\n",
    @index_section(),
    @collisions_section(),
    @ways_back_section(max_ways),
    @held_section(),
  ].join("\n")
}

fn section(title: Str, layout: [Column], take rows: List<List<Text>>) -> Text {
  if rows.is_empty() { "{title}: none\n" } else { "{title}\n{columns.format(layout, rows)}" }
}

table verdict(reversibility: Reversibility) -> Str {
  :reversible        => "reversible"
  :loses_letter      => "loses a letter"
  :ambiguous         => "ambiguous"
  :could_hide_letter => "could hide a letter"
}

fn Report.index_section(self) -> Text {
  merged = Set.of(@collisions.map(group => group[0].new_name()))
  var rows = List<List<Text>>()
  for position, was in @impact.index {
    entry = @impact.entries[was]
    var notes = copy verdict(entry.reversibility)
    if merged.has(entry.new_name()) { notes.add(", merges") }
    if @is_refiled[position] { notes.add(", refile") }
    rows.push(["{position + 1}", "{was + 1}", entry.latin, entry.place.name, entry.place.id, notes])
  }

  layout = [right("No."), right("Was"), left("Latin"), left("Name"), left("ID"), left("Notes")]
  section("Index", layout, rows)
}

fn Report.collisions_section(self) -> Text {
  var rows = List<List<Text>>()
  for group in @collisions {
    for at, entry in group {
      rows.push([if at == 0 { group_label(entry) } else { "" }, entry.place.name, entry.place.id])
    }
  }

  section("Collisions", [left("Latin"), left("Name"), left("ID")], rows)
}

// An empty cell would seem to continue the group above it.
fn group_label(first: Entry) -> Text {
  if first.new_name().is_empty() { "(blank)" } else { first.new_name() }
}

fn Report.ways_back_section(self, max_ways: WayCount) -> Text {
  dropped = @impact.proposal.dropped_letters().join(" or ")
  var rows = List<List<Text>>()
  for was in @impact.index {
    entry = @impact.entries[was]
    others = match entry.reversibility {
      :reversible => continue
      :ambiguous | :loses_letter => @other_ways_back(entry, max_ways)
      :could_hide_letter => "the same, with {dropped} added"
    }

    rows.push([entry.latin, entry.place.name, entry.place.id, others])
  }

  layout = [left("Latin"), left("Name"), left("ID"), left("Also reads as")]
  section("More than one way back", layout, rows)
}

fn Report.other_ways_back(self, entry: Entry, max_ways: WayCount) -> Text {
  // One may be the name itself, and one more shows whether the list is complete.
  found = @impact.proposal.table.ways_back(entry.latin, max_ways + 2)
  others = found.filter(way => way != entry.place.name)
  listed = others.first_items(max_ways).join(" | ")
  if others.size > max_ways { "{listed} | and more" } else { listed }
}

fn Report.held_section(self) -> Text {
  var rows = List<List<Text>>()
  for place in @impact.held {
    for at, reason in @reasons_to_hold(place.name) {
      rows.push(if at == 0 { [place.name, place.id, reason] } else { ["", "", reason] })
    }
  }

  section("Held for review", [left("Name"), left("ID"), left("Reason")], rows)
}

// A source alphabet can't have a Latin letter, so every lookalike is among the unmapped characters.
fn Report.reasons_to_hold(self, name: Str) -> List<Text> {
  if name.is_empty() { return ["the name is blank"] }
  lookalikes = UnicodeData.lookalikes(name)
  unmapped =
    Set.of(name.char_list().filter(character => not @impact.proposal.table.maps(character)))
  unmapped.map(character => match lookalikes.first_where(found => found.typed == character) {
    some(lookalike) => explain(lookalike)
    none => "unmapped {characters.describe(character)}"
  })
}

fn explain(lookalike: Lookalike) -> Text {
  typed = characters.describe(lookalike.typed)
  match lookalike.resembles {
    some(cyrillic) => "lookalike {typed}, perhaps for the Cyrillic {cyrillic}"
    none => "{typed} in a Cyrillic word"
  }
}
