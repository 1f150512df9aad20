// Lays out the report's tables. unicode.format_table isn't used, because it would pad every row
// of a large register to fit one overlong name.
import printf
import unicode { Align }

// A cell that's wider than this is printed whole, and pushes the rest of its own row along, unless
// its column has to fit every cell.
const widest_column = 48

pub data Column { heading: Text, align: Align, fits_every_cell: Bool = false }

pub fn left(heading: Str) -> Column { Column { heading, align: :left } }
pub fn right(heading: Str) -> Column { Column { heading, align: :right } }

pub fn section(title: Str, columns: [Column], take rows: List<List<Text>>) -> Text {
  if rows.is_empty() { "{title}: none\n" } else { "{title}\n{format(columns, rows)}" }
}

fn format(columns: [Column], take rows: List<List<Text>>) -> Text {
  rows.insert(0, columns.map(column => column.heading))
  var widths = List.filled(columns.size, 0)
  for edit row in rows {
    for at, edit cell in row {
      cell = printf.replace_control_chars(cell)
      width = unicode.display_width(cell)
      if width <= widest_column or columns[at].fits_every_cell {
        widths[at] = max(widths[at], width)
      }
    }
  }

  var text = ""
  for row in rows {
    var line = ""
    for at, cell in row {
      line.add(match columns[at].align {
        :left => unicode.pad_end(cell, widths[at])
        :right => unicode.pad_start(cell, widths[at])
      })

      line.add("  ")
    }

    text.add("{line.trim_end()}\n")
  }

  text
}
