// The Comparison, which sets the proposals' numbers side by side.
import ./collisions
import ./columns { Column, left, right }
import ./dropping
import ./extract
import ./report { Report }

pub fn section(reports: [Report]) -> Text {
  layout = [
    Column { ..left("Table"), fits_every_cell: true },
    right("Converted"),
    right("Held"),
    right("Merged"),
    right("Reversible"),
    right("Not reversible"),
    right("Moved"),
    right("To refile"),
  ]
  columns.section("Comparison", layout, reports.map(report => totals(report)))
    + reports.filter_map(report => note_on_dropped(report)).join("")
}

fn totals(report: Report) -> List<Text> {
  // Each number counts the places that its heading describes.
  spec converted = report.extract.converted()
  claim result == [
    report.title,
    "{converted.size}",
    "{report.extract.held.size}",
    "{converted.count(entry => collisions.merges(entry, report.extract.whole.entries))}",
    "{converted.count(entry => entry.reversibility is :reversible)}",
    "{converted.count(entry => entry.reversibility is not :reversible)}",
    "{report.extract.index.count(listing => listing.position != listing.was)}",
    "{report.extract.index.count(listing => listing.is_refiled)}",
  ]

  index = report.extract.index
  reversible = report.extract.count_with_verdict(:reversible)
  counts = [
    index.size,
    report.extract.held.size,
    report.extract.count_merged(),
    reversible,
    index.size - reversible,
    index.count(listing => listing.position != listing.was),
    index.count(listing => listing.is_refiled),
  ]

  // The index has just the converted places, so its size counts them.
  proof extract.index_is_reordered(report.extract)
  [report.title] + counts.map(count => "{count}")
}

fn note_on_dropped(report: Report) -> Text? {
  table = report.extract.whole.proposal.table
  if not table.drops_letters() { return none }
  only_doubt = report.extract.count_with_verdict(:could_hide_letter)
  "{report.title} drops {dropping.name_letters(table, "and")}, so no name is reversible. "
    + "For {only_doubt.with_noun("name", "names")}, that is the only doubt.\n"
}
