// These tests run the real main, and the real Python, on a simulated machine. This file has the
// helpers, and the tests of the command as a whole. Those of each subject are in command/.
import server/scenarios { CommandResult, read_file, run_command, start_command, write_file }
import ./samples { kazakh_text, text_2017, text_2018, text_2021 }

pub fn with_samples(scene: fn()) {
  scenarios.run(
    main,
    autostart: false,
    files: [
      ("kazakh", kazakh_text.bytes),
      ("2017", text_2017.bytes),
      ("2018", text_2018.bytes),
      ("2021", text_2021.bytes),
    ],
    scene,
  )
}

// Numbers the places from 1. They have commas between them, and colons between their cells.
fn write_register(headings: Str, places: Str) {
  var rows = "id,{headings}\n"
  for at, place in places.split(',').list() { rows.add("{at + 1},{place.replace(":", ",")}\n") }
  write_file("register", rows)
}

// Takes names such as "Шу,Орал".
pub fn whole_report(names: Str, arguments: Str) -> CommandResult {
  write_register("name", names)
  run_command("--source kazakh register {arguments}")
}

// Takes places such as "Шу:Жамбыл,Орал:Батыс".
pub fn extract_for(region: Str, places: Str, tables: Str) -> CommandResult {
  write_register("name,region", places)
  run_command("--source kazakh --region '{region}' register {tables}")
}

// Takes each section's rows with commas between them.
pub fn write_table(name: Str, letters: Str, spellings: Str) {
  write_file(name, "[letters]\n{letters}\n\n[spellings]\n{spellings}\n".replace(", ", "\n"))
}

pub const basic_letters =
  "A a, B b, C c, E e, H h, I ı, İ i, J j, K k, L l, M m, N n, Ñ ñ, O o, Ö ö, "
    + "P p, Q q, R r, S s, T t, U u, W w, Y y, Z z, D d"

pub const basic_spellings = "а a, б b, е e, ж j, з z, к k, қ q, л l, м m, н n, ң ñ, о o, ө ö, р r, "
  + "с s, т t, у u, ы y, і ı"

// Without more spellings, it gives some letters a Latin letter each, and leaves the rest unmapped.
pub fn write_basic_table(name: Str, more_spellings: Str = "", letters: Str = basic_letters) {
  write_table(name, letters, "{basic_spellings}, {more_spellings}")
}

pub fn section_of(result: CommandResult, title: Str) -> Text {
  expect result.exit_code == 0 and result.stderr == ""
  found = result.stdout.split_text("\n\n").first_where(part => part.starts_with(title))
  (found else panic("the report has every section")).trim_end()
}

pub fn refusal(message: Str) -> CommandResult {
  CommandResult { exit_code: 2, stderr: "alphabet-impact: {message}\n" }
}

// A refusal that names the line on which the file has this row.
pub fn refusal_at(file: Str, row: Str, message: Str) -> CommandResult {
  text = read_file(file) else panic("the test wrote the file")
  index = text.lines().find(row) else panic("the file has the row")
  refusal("{file}:{index + 1}: {message}")
}

test "the index shows where each name was, and which have to be refiled" with scenarios {
  with_samples(() => {
    expect section_of(whole_report("Мерке,Қазалы,Шу,Абаи\u{306},Орал", "2021"), "Index") == """
      Index
      No.  Was  Latin   Name    ID  Notes
        1    1  Abai    Абай    4   ambiguous
        2    3  Merke   Мерке   1   reversible
        3    4  Oral    Орал    5   reversible
        4    2  Qazaly  Қазалы  2   reversible, refile
        5    5  Şu      Шу      3   reversible
      """
  })
}

test "a register with no names has a report with nothing in it" with scenarios {
  with_samples(() => {
    write_file("empty", "name\n")
    expect run_command("--source kazakh empty 2021").stdout == """
      Comparison
      Table  Converted  Held  Merged  Reversible  Not reversible  Moved  To refile
      2021           0     0       0           0               0      0          0

      == 2021 ==

      Index: none

      Collisions: none

      More than one way back: none

      Held for review: none

      """
  })
}

test "a register with just its id and name headings has an empty report" with scenarios {
  with_samples(() => {
    write_basic_table("a.txt")
    write_file("register", "id,name\n")
    result = run_command("--source kazakh register a.txt")
    expect result.exit_code == 0
    expect result.stdout == """
      Comparison
      Table  Converted  Held  Merged  Reversible  Not reversible  Moved  To refile
      a.txt          0     0       0           0               0      0          0

      == a.txt ==

      Index: none

      Collisions: none

      More than one way back: none

      Held for review: none

      """
  })
}

test "a mistake in any file is named, and no report is printed" with scenarios {
  with_samples(() => {
    write_file("twice", "[letters]\nA a\n[spellings]\nа a\nа a")
    write_file("cp1251", [0xd8, 0xf3])
    expect whole_report("Шу", "2021 twice") == refusal("twice:5: а is spelled twice")
    expect whole_report("Шу", "2021 missing") == refusal("missing: no such file or folder")
    expect whole_report("\"Шу", "2021") == refusal("register:2: a quote isn't closed")
    expect run_command("--source kazakh cp1251 2021") == refusal("cp1251: it isn't UTF-8 text")
    expect whole_report("Шу", "").exit_code == 2
  })
}

test "a reader that stops early, as head does, ends the command with 141" with scenarios {
  with_samples(() => {
    write_file("register", "name\nШу\n")
    process = start_command("--source kazakh register 2021")
    process.close_output()
    expect process.wait_for_exit(1m) == 141
  })
}
