import unicode
import ./extract { Extract }
import ./impact
import ./register { Place }
import ./samples { places_named, proposed, text_2018 }

const headings: List<Text> = [
  "Converted", "Held", "Merged", "Reversible", "Not reversible", "Moved", "To refile",
]

// The column on screen at which each of these cells ends. They're the last in the line.
fn right_edges(line: Str, cells: [Text]) -> List<Int> {
  var rest = line, edges = List<Int>()
  for cell in reverse cells {
    edges.push(unicode.display_width(rest))
    rest = (rest.strip_suffix(cell) else panic("the line has its cells")).trim_end()
  }

  edges
}

test "every number in the Comparison stands under its heading, whatever the paths are" {
  // The 10,000 blank names are held, which is wider than its heading.
  places = places_named("Шу Іле Иле") + List.filled(each(0, 10_000), Place { id: "4", name: "" })
  findings = Extract(impact.assess(places, proposed(text_2018)))
  piece = each("a", "ә/", "и\u{306}", "表", "a b", "\t")
  sizes = [1, each(16, 24, 47, 48), each(49, 50, 255, 4096)]
  reports = sizes.map(size => Report(piece.repeat(size), findings))
  text = section(reports)
  lines = text.lines()
  for at, report in reports {
    expect lines[at + 2].starts_with(report.title)
    expect right_edges(lines[at + 2], totals(report)[1..]) == right_edges(lines[1], headings)
  }
}
