// Shows that the readings of a Latin text are just the names that convert to it.
part of conversion

// The piece that converting the name writes at this position.
spec fn Table.piece_at(self, name: [Char], at: Int) -> Piece<Char>? {
  character = try name.get(at)
  spelling = try @spellings.get(character)
  spelling.piece(character, @is_all_caps_at(name, at))
}

// Whether the context agrees with the characters on both sides of this position.
spec fn Table.suits(self, here: Context, name: [Char], at: Int) -> Bool {
  here.is_capital == @has_case(name, at - 1, :capital)
    and if @has_case(name, at, :capital) {
      here.capital
    } else if @has_case(name, at, :small) {
      here.small
    } else {
      here.caseless
    }
}

spec fn Table.context_at(self, name: [Char], at: Int) -> Context {
  decreases at

  if at <= 0 { return :open }
  last = @piece_at(name, at - 1) else return :open
  @context_at(name, at - 1).after(last.form) else :open
}

proof fn name_is_reading(table: Table, name: [Char]) {
  require every character in name { table.spellings.has(character) }
  claim readings.is_reading(table.pieces, name, table.latin_of(name), :open)

  start_is_spelled(table, name, name.size)
}

proof fn start_is_spelled(table: Table, name: [Char], size: Int) {
  require 0 <= size <= name.size, every character in name { table.spellings.has(character) }
  decreases size
  claim table.suits(table.context_at(name, size), name, size)
  claim readings.spells(
    table.pieces,
    name[..size],
    table.latin_before(name, size),
    :open,
    table.context_at(name, size),
  )

  last = size - 1
  if table.piece_at(name, last) is some(piece) {
    start_is_spelled(table, name, last)
    (latin, here) = (table.latin_before(name, last), table.context_at(name, last))
    readings.spells_one_more(table.pieces, name[..last], latin, :open, here, piece)
  }
}

// If the rest of the name is a reading of the text, then the text is the rest of its Latin.
proof fn rest_converts(table: Table, name: [Char], at: Int, text: [u8], here: Context) {
  require 0 <= at <= name.size, readings.is_reading(table.pieces, name[at..], text, here)
  require here.is_capital == table.has_case(name, at - 1, :capital)
  decreases name.size - at
  claim table.suits(here, name, at)
  claim every character in name[at..] { table.spellings.has(character) }
  claim table.latin_before(name, at) + text == table.latin_of(name)

  if at < name.size {
    first = table.pieces[readings.first_piece(table.pieces, name[at..], text, here)]
    if here.after(first.form) is some(next) {
      rest_converts(table, name, at + 1, text[first.text.size..], next)

      // The contexts on both sides suit the name, so this is the form that converting would choose.
      prove first.text == table.latin_at(name, at)
    }
  }
}
