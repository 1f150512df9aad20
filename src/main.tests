// These tests run the real main, and the real Python, on a simulated machine.
import server/scenarios { CommandResult, read_file, run_command, start_command, write_file }
import ./samples { kazakh_text, text_2017, text_2018, text_2021 }

pub fn with_samples(scene: fn()) {
  scenarios.run(
    main,
    autostart: false,
    files: [
      ("kazakh", kazakh_text.bytes),
      ("2017", text_2017.bytes),
      ("2018", text_2018.bytes),
      ("2021", text_2021.bytes),
    ],
    scene,
  )
}

// Numbers the places from 1. They have commas between them, and colons between their cells.
fn write_register(headings: Str, places: Str) {
  var rows = "id,{headings}\n"
  for at, place in places.split(',').list() { rows.add("{at + 1},{place.replace(":", ",")}\n") }
  write_file("register", rows)
}

// Takes names such as "Шу,Орал".
pub fn whole_report(names: Str, arguments: Str) -> CommandResult {
  write_register("name", names)
  run_command("--source kazakh register {arguments}")
}

// Takes places such as "Шу:Жамбыл,Орал:Батыс".
pub fn extract_for(region: Str, places: Str, tables: Str) -> CommandResult {
  write_register("name,region", places)
  run_command("--source kazakh --region '{region}' register {tables}")
}

// Takes each section's rows with commas between them.
pub fn write_table(name: Str, letters: Str, spellings: Str) {
  write_file(name, "[letters]\n{letters}\n\n[spellings]\n{spellings}\n".replace(", ", "\n"))
}

pub const basic_letters =
  "A a, B b, C c, E e, H h, I ı, İ i, J j, K k, L l, M m, N n, Ñ ñ, O o, Ö ö, "
    + "P p, Q q, R r, S s, T t, U u, W w, Y y, Z z, D d"

const basic_spellings = "а a, б b, е e, ж j, з z, к k, қ q, л l, м m, н n, ң ñ, о o, ө ö, р r, "
  + "с s, т t, у u, ы y, і ı"

// Without more spellings, it gives some letters a Latin letter each, and leaves the rest unmapped.
pub fn write_basic_table(name: Str, more_spellings: Str = "", letters: Str = basic_letters) {
  write_table(name, letters, "{basic_spellings}, {more_spellings}")
}

pub fn section_of(result: CommandResult, title: Str) -> Text {
  expect result.exit_code == 0 and result.stderr == ""
  found = result.stdout.split_text("\n\n").first_where(part => part.starts_with(title))
  (found else panic("the report has every section")).trim_end()
}

pub fn refusal(message: Str) -> CommandResult {
  CommandResult { exit_code: 2, stderr: "alphabet-impact: {message}\n" }
}

// A refusal that names the line on which the file has this row.
pub fn refusal_at(file: Str, row: Str, message: Str) -> CommandResult {
  text = read_file(file) else panic("the test wrote the file")
  index = text.lines().find(row) else panic("the file has the row")
  refusal("{file}:{index + 1}: {message}")
}

test "the index shows where each name was, and which have to be refiled" with scenarios {
  with_samples(() => {
    expect section_of(whole_report("Мерке,Қазалы,Шу,Абаи\u{306},Орал", "2021"), "Index") == """
      Index
      No.  Was  Latin   Name    ID  Notes
        1    1  Abai    Абай    4   ambiguous
        2    3  Merke   Мерке   1   reversible
        3    4  Oral    Орал    5   reversible
        4    2  Qazaly  Қазалы  2   reversible, refile
        5    5  Şu      Шу      3   reversible
      """
  })
}

test "a held name is listed with each of its reasons, and isn't in the index" with scenarios {
  with_samples(() => {
    result = whole_report("Aягөз,Тараz,Шу\u{200b},Шу II,", "2021")
    expect section_of(result, "Index") == "Index: none"
    expect section_of(result, "Held") == """
      Held for review
      Name   ID  Reason
      Aягөз  1   lookalike A (U+0041 LATIN CAPITAL LETTER A), perhaps for the Cyrillic А
                 unmapped я (U+044F CYRILLIC SMALL LETTER YA)
      Тараz  2   z (U+007A LATIN SMALL LETTER Z) in a Cyrillic word
      Шу\u{200b}     3   unmapped U+200B ZERO WIDTH SPACE
      Шу II  4   unmapped I (U+0049 LATIN CAPITAL LETTER I)
             5   the name is blank
      """
  })
}

test "the other names are still reported when some are held" with scenarios {
  with_samples(() => {
    write_basic_table("a.txt")
    result = whole_report("\u{41}лматы,Тара\u{7a},Алматы II,,Ес\u{69}ль,Орал", "a.txt")
    expect result.exit_code == 0
    expect result.stdout == """
      Comparison
      Table  Converted  Held  Merged  Reversible  Not reversible  Moved  To refile
      a.txt          1     5       0           1               0      0          0

      == a.txt ==

      Index
      No.  Was  Latin  Name  ID  Notes
        1    1  Oral   Орал  6   reversible

      Collisions: none

      More than one way back: none

      Held for review
      Name       ID  Reason
      Aлматы     1   lookalike A (U+0041 LATIN CAPITAL LETTER A), perhaps for the Cyrillic А
      Тараz      2   z (U+007A LATIN SMALL LETTER Z) in a Cyrillic word
      Алматы II  3   unmapped I (U+0049 LATIN CAPITAL LETTER I)
                 4   the name is blank
      Есiль      5   lookalike i (U+0069 LATIN SMALL LETTER I), perhaps for the Cyrillic і
                     unmapped ь (U+044C CYRILLIC SMALL LETTER SOFT SIGN)

      """
  })
}

test "a letter that Kazakh doesn't have isn't suggested" with scenarios {
  with_samples(() => {
    expect section_of(whole_report("Ақт\u{f6}бе", "2021"), "Held")
      .ends_with("  ö (U+00F6 LATIN SMALL LETTER O WITH DIAERESIS) in a Cyrillic word")
  })
}

test "a mistake in any file is named, and no report is printed" with scenarios {
  with_samples(() => {
    write_file("twice", "[letters]\nA a\n[spellings]\nа a\nа a")
    write_file("cp1251", [0xd8, 0xf3])
    expect whole_report("Шу", "2021 twice") == refusal("twice:5: а is spelled twice")
    expect whole_report("Шу", "2021 missing") == refusal("missing: no such file or folder")
    expect whole_report("\"Шу", "2021") == refusal("register:2: a quote isn't closed")
    expect run_command("--source kazakh cp1251 2021") == refusal("cp1251: it isn't UTF-8 text")
    expect whole_report("Шу", "").exit_code == 2
  })
}

test "names that merge are printed together, and marked in the index" with scenarios {
  with_samples(() => {
    result = whole_report("Іле,Ашат,Орал,Асхат,Иле,Іле", "2018")
    expect section_of(result, "Collisions") == """
      Collisions
      Latin  Name   ID
      Ashat  Асхат  4
             Ашат   2
      Ile    Иле    5
             Іле    1
             Іле    6
      """
    expect section_of(result, "Index").count("ambiguous, merges") == 5
  })
}

test "places that already share a name don't merge" with scenarios {
  with_samples(() => {
    write_basic_table("a.txt", "й i")
    result = whole_report("Абай,Абай,Ақтөбе", "a.txt")
    expect result.exit_code == 0
    expect result.stdout == """
      Comparison
      Table  Converted  Held  Merged  Reversible  Not reversible  Moved  To refile
      a.txt          3     0       0           3               0      0          0

      == a.txt ==

      Index
      No.  Was  Latin   Name    ID  Notes
        1    1  Abai    Абай    1   reversible
        2    2  Abai    Абай    2   reversible
        3    3  Aqtöbe  Ақтөбе  3   reversible

      Collisions: none

      More than one way back: none

      Held for review: none

      """
  })
}

test "one name with its accent typed in two ways isn't a collision" with scenarios {
  with_samples(() => {
    expect section_of(whole_report("Абай,Абаи\u{306}", "2021"), "Collisions") == "Collisions: none"
  })
}

test "other ways back are listed, and a list that's cut short says so" with scenarios {
  with_samples(() => {
    expect section_of(whole_report("Абай,Орал,Хантай", "2021 --ways 3"), "More") == """
      More than one way back
      Latin   Name    ID  Also reads as
      Abai    Абай    1   Абаи
      Hantai  Хантай  3   Хантаи | Һантаи | Һантай
      """
    expect section_of(whole_report("Хантай", "2021 --ways 2"), "More")
      .ends_with("  Хантаи | Һантаи | and more")
    expect section_of(whole_report("Һантай", "2021 --ways 1"), "More")
      .ends_with("  Хантаи | and more")
    expect whole_report("Абай", "2021 --ways 0").exit_code == 2
  })
}

test "--ways cuts a long list short, and leaves one that just fits" with scenarios {
  with_samples(() => {
    write_table(
      "a.txt",
      basic_letters,
      "{basic_spellings}, й i, и i, һ h, х h".replace("і ı", "і i"),
    )
    result = whole_report("Хантай,Абай,Ақсу", "--ways 2 a.txt")
    expect result.exit_code == 0
    expect result.stdout == """
      Comparison
      Table  Converted  Held  Merged  Reversible  Not reversible  Moved  To refile
      a.txt          3     0       0           1               2      0          0

      == a.txt ==

      Index
      No.  Was  Latin   Name    ID  Notes
        1    1  Abai    Абай    2   ambiguous
        2    2  Aqsu    Ақсу    3   reversible
        3    3  Hantai  Хантай  1   ambiguous

      Collisions: none

      More than one way back
      Latin   Name    ID  Also reads as
      Abai    Абай    2   Абаи | Абаі
      Hantai  Хантай  1   Хантаи | Хантаі | and more

      Held for review: none

      """
  })
}

test "a way back isn't listed if its capitals would give other Latin" with scenarios {
  with_samples(() => {
    // Ц-2 is Ts-2, and АЦ is ATS.
    write_file("table", "[letters]\nA a\nS s\nT t\n[spellings]\nа a\nс s\nт t\nц ts")
    expect section_of(whole_report("ТС-2,АТс,АТС,Ца", "table"), "More") == """
      More than one way back
      Latin  Name  ID  Also reads as
      ATS    АТС   3   АЦ
      Tsa    Ца    4   Тса
      """
  })
}

test "the tables are compared side by side" with scenarios {
  with_samples(() => {
    expect section_of(
      whole_report("Абай,Асхат,Ашат,Аягөз,Орал,Іле", "2017 2018 2021"),
      "Comparison",
    ) == """
      Comparison
      Table  Converted  Held  Merged  Reversible  Not reversible  Moved  To refile
      2017           5     1       0           3               2      2          1
      2018           6     0       2           0               6      5          2
      2021           5     1       0           3               2      2          1
      2018 drops ъ and ь, so no name is reversible. For 1 name, that is the only doubt.
      """
  })
}

test "a register with no names has a report with nothing in it" with scenarios {
  with_samples(() => {
    write_file("empty", "name\n")
    expect run_command("--source kazakh empty 2021").stdout == """
      Comparison
      Table  Converted  Held  Merged  Reversible  Not reversible  Moved  To refile
      2021           0     0       0           0               0      0          0

      == 2021 ==

      Index: none

      Collisions: none

      More than one way back: none

      Held for review: none

      """
  })
}

test "a register with just its id and name headings has an empty report" with scenarios {
  with_samples(() => {
    write_basic_table("a.txt")
    write_file("register", "id,name\n")
    result = run_command("--source kazakh register a.txt")
    expect result.exit_code == 0
    expect result.stdout == """
      Comparison
      Table  Converted  Held  Merged  Reversible  Not reversible  Moved  To refile
      a.txt          0     0       0           0               0      0          0

      == a.txt ==

      Index: none

      Collisions: none

      More than one way back: none

      Held for review: none

      """
  })
}

test "a reader that stops early, as head does, ends the command with 141" with scenarios {
  with_samples(() => {
    write_file("register", "name\nШу\n")
    process = start_command("--source kazakh register 2021")
    process.close_output()
    expect process.wait_for_exit(1m) == 141
  })
}

test "the Comparison's Table column fits a long path" with scenarios {
  with_samples(() => {
    path = "ministry/alphabet-commission/proposals/february-2018.txt"
    write_basic_table("2017.txt")
    write_basic_table(path, "ш sh")
    result = whole_report("Тараз,Шу,Ақсу,Ұлытау,Тобыл", "2017.txt {path}")
    expect result.exit_code == 0
    expect result.stdout == """
      Comparison
      Table{" ".repeat(51)}  Converted  Held  Merged  Reversible  Not reversible  Moved  To refile
      2017.txt{" ".repeat(48)}          3     2       0           3               0      0          0
      {path}          4     1       0           4               0      3          1

      == 2017.txt ==

      Index
      No.  Was  Latin  Name   ID  Notes
        1    1  Aqsu   Ақсу   3   reversible
        2    2  Taraz  Тараз  1   reversible
        3    3  Tobyl  Тобыл  5   reversible

      Collisions: none

      More than one way back: none

      Held for review
      Name    ID  Reason
      Шу      2   unmapped Ш (U+0428 CYRILLIC CAPITAL LETTER SHA)
      Ұлытау  4   unmapped Ұ (U+04B0 CYRILLIC CAPITAL LETTER STRAIGHT U WITH STROKE)

      == {path} ==

      Index
      No.  Was  Latin  Name   ID  Notes
        1    1  Aqsu   Ақсу   3   reversible
        2    4  Shu    Шу     2   reversible, refile
        3    2  Taraz  Тараз  1   reversible
        4    3  Tobyl  Тобыл  5   reversible

      Collisions: none

      More than one way back: none

      Held for review
      Name    ID  Reason
      Ұлытау  4   unmapped Ұ (U+04B0 CYRILLIC CAPITAL LETTER STRAIGHT U WITH STROKE)

      """
  })
}
