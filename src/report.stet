// Words the findings.
import printf
import ./characters { Lookalike, UnicodeData }
import ./columns { Column, left, right }
import ./impact { Impact }
import ./movement
import ./proposal { Proposal }

// What's reported about one proposal.
pub type Report {
  title: Text,
  proposal: Proposal,
  impact: Impact,
  is_refiled: List<Bool>,  // For each position in the index.
}

pub fn Report.new(title: Str, take proposal: Proposal, take impact: Impact) -> Report {
  is_refiled = movement.to_refile(impact.index)
  Report { title: printf.replace_control_chars(title), proposal, impact, is_refiled }
}

pub fn Report.details(self) -> Text {
  ["== {@title} ==\n", @index_section(), @held_section()].join("\n")
}

fn section(title: Str, layout: [Column], take rows: List<List<Text>>) -> Text {
  if rows.is_empty() { "{title}: none\n" } else { "{title}\n{columns.format(layout, rows)}" }
}

fn Report.index_section(self) -> Text {
  var rows = List<List<Text>>()
  for position, was in @impact.index {
    entry = @impact.entries[was]
    note = if @is_refiled[position] { "refile" } else { "" }
    rows.push(["{position + 1}", "{was + 1}", entry.latin, entry.place.name, entry.place.id, note])
  }

  layout = [right("No."), right("Was"), left("Latin"), left("Name"), left("ID"), left("Notes")]
  section("Index", layout, rows)
}

fn Report.held_section(self) -> Text {
  var rows = List<List<Text>>()
  for place in @impact.held {
    for at, reason in @reasons_to_hold(place.name) {
      rows.push(if at == 0 { [place.name, place.id, reason] } else { ["", "", reason] })
    }
  }

  section("Held for review", [left("Name"), left("ID"), left("Reason")], rows)
}

// A source alphabet can't have a Latin letter, so every lookalike is among the unmapped characters.
fn Report.reasons_to_hold(self, name: Str) -> List<Text> {
  if name.is_empty() { return ["the name is blank"] }
  lookalikes = UnicodeData.lookalikes(name)
  unmapped = Set.of(name.char_list().filter(character => not @proposal.table.maps(character)))
  unmapped.map(character => match lookalikes.first_where(found => found.typed == character) {
    some(lookalike) => explain(lookalike)
    none => "unmapped {characters.describe(character)}"
  })
}

fn explain(lookalike: Lookalike) -> Text {
  typed = characters.describe(lookalike.typed)
  match lookalike.resembles {
    some(cyrillic) => "lookalike {typed}, perhaps for the Cyrillic {cyrillic}"
    none => "{typed} in a Cyrillic word"
  }
}
