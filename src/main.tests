// These tests run the real main, and the real Python, on a simulated machine.
import server/scenarios { CommandResult, run_command, start_command, write_file }
import ./samples { kazakh_text, text_2017, text_2018, text_2021 }

fn with_samples(scene: fn()) {
  scenarios.run(
    main,
    autostart: false,
    files: [
      ("kazakh", kazakh_text.bytes),
      ("2017", text_2017.bytes),
      ("2018", text_2018.bytes),
      ("2021", text_2021.bytes),
    ],
    scene,
  )
}

// Takes names with commas between them, and numbers them from 1.
fn run_on(names: Str, arguments: Str) -> CommandResult {
  var rows = "id,name\n"
  for at, name in names.split(',').list() { rows.add("{at + 1},{name}\n") }
  write_file("register", rows)
  run_command("--source kazakh register {arguments}")
}

fn section_of(result: CommandResult, title: Str) -> Text {
  expect result.exit_code == 0 and result.stderr == ""
  found = result.stdout.split_text("\n\n").first_where(part => part.starts_with(title))
  (found else panic("the report has every section")).trim_end()
}

fn refusal(message: Str) -> CommandResult {
  CommandResult { exit_code: 2, stderr: "alphabet-impact: {message}\n" }
}

test "the index shows where each name was, and which have to be refiled" with scenarios {
  with_samples(() => {
    expect section_of(run_on("Мерке,Қазалы,Шу,Абаи\u{306},Орал", "2021"), "Index") == """
      Index
      No.  Was  Latin   Name    ID  Notes
        1    1  Abai    Абай    4   ambiguous
        2    3  Merke   Мерке   1   reversible
        3    4  Oral    Орал    5   reversible
        4    2  Qazaly  Қазалы  2   reversible, refile
        5    5  Şu      Шу      3   reversible
      """
  })
}

test "a held name is listed with each of its reasons, and isn't in the index" with scenarios {
  with_samples(() => {
    result = run_on("Aягөз,Тараz,Шу\u{200b},Шу II,", "2021")
    expect section_of(result, "Index") == "Index: none"
    expect section_of(result, "Held") == """
      Held for review
      Name   ID  Reason
      Aягөз  1   lookalike A (U+0041 LATIN CAPITAL LETTER A), perhaps for the Cyrillic А
                 unmapped я (U+044F CYRILLIC SMALL LETTER YA)
      Тараz  2   z (U+007A LATIN SMALL LETTER Z) in a Cyrillic word
      Шу\u{200b}     3   unmapped U+200B ZERO WIDTH SPACE
      Шу II  4   unmapped I (U+0049 LATIN CAPITAL LETTER I)
             5   the name is blank
      """
  })
}

test "a letter that Kazakh doesn't have isn't suggested" with scenarios {
  with_samples(() => {
    expect section_of(run_on("Ақт\u{f6}бе", "2021"), "Held")
      .ends_with("  ö (U+00F6 LATIN SMALL LETTER O WITH DIAERESIS) in a Cyrillic word")
  })
}

test "a mistake in any file is named, and no report is printed" with scenarios {
  with_samples(() => {
    write_file("twice", "[letters]\nA a\n[spellings]\nа a\nа a")
    write_file("cp1251", [0xd8, 0xf3])
    expect run_on("Шу", "2021 twice") == refusal("twice:5: а is spelled twice")
    expect run_on("Шу", "2021 missing") == refusal("missing: no such file or folder")
    expect run_on("\"Шу", "2021") == refusal("register:2: a quote isn't closed")
    expect run_command("--source kazakh cp1251 2021") == refusal("cp1251: it isn't UTF-8 text")
    expect run_on("Шу", "").exit_code == 2
  })
}

test "names that merge are printed together, and marked in the index" with scenarios {
  with_samples(() => {
    result = run_on("Іле,Ашат,Орал,Асхат,Иле,Іле", "2018")
    expect section_of(result, "Collisions") == """
      Collisions
      Latin  Name   ID
      Ashat  Асхат  4
             Ашат   2
      Ile    Иле    5
             Іле    1
             Іле    6
      """
    expect section_of(result, "Index").count("ambiguous, merges") == 5
  })
}

test "names merge though a dropped word leaves a space, or nothing at all" with scenarios {
  with_samples(() => {
    result = run_on("Ь,Тобол ь,Ъ,Тобол", "2018")
    expect section_of(result, "Collisions") == """
      Collisions
      Latin    Name     ID
      Tobol    Тобол    4
               Тобол ь  2
      (blank)  Ъ        3
               Ь        1
      """
    expect section_of(result, "Index").count(", merges") == 4
  })
}

test "a space that a dropped word leaves doesn't move a name" with scenarios {
  with_samples(() => {
    expect section_of(run_on("ь Орал,Алматы,Орал", "2018"), "Index") == """
      Index
      No.  Was  Latin   Name    ID  Notes
        1    1  Almaty  Алматы  2   could hide a letter
        2    2  Oral    Орал    3   could hide a letter, merges
        3    3   Oral   ь Орал  1   loses a letter, merges
      """
  })
}

test "one name with its accent typed in two ways isn't a collision" with scenarios {
  with_samples(() => {
    expect section_of(run_on("Абай,Абаи\u{306}", "2021"), "Collisions") == "Collisions: none"
  })
}

test "other ways back are listed, and a list that's cut short says so" with scenarios {
  with_samples(() => {
    expect section_of(run_on("Абай,Орал,Хантай", "2021 --ways 3"), "More") == """
      More than one way back
      Latin   Name    ID  Also reads as
      Abai    Абай    1   Абаи
      Hantai  Хантай  3   Хантаи | Һантаи | Һантай
      """
    expect section_of(run_on("Хантай", "2021 --ways 2"), "More")
      .ends_with("  Хантаи | Һантаи | and more")
    expect section_of(run_on("Һантай", "2021 --ways 1"), "More").ends_with("  Хантаи | and more")
    expect run_on("Абай", "2021 --ways 0").exit_code == 2
  })
}

test "a way back isn't listed if its capitals would give other Latin" with scenarios {
  with_samples(() => {
    // Ц-2 is Ts-2, and АЦ is ATS.
    write_file("table", "[letters]\nA a\nS s\nT t\n[spellings]\nа a\nс s\nт t\nц ts")
    expect section_of(run_on("ТС-2,АТс,АТС,Ца", "table"), "More") == """
      More than one way back
      Latin  Name  ID  Also reads as
      ATS    АТС   3   АЦ
      Tsa    Ца    4   Тса
      """
  })
}

test "a dropped letter gives every name another way back" with scenarios {
  with_samples(() => {
    expect section_of(run_on("Орал,Ульба", "2018"), "More") == """
      More than one way back
      Latin  Name   ID  Also reads as
      Oral   Орал   1   the same, with ъ or ь added
      Ýlba   Ульба  2   Улба
      """
  })
}

test "a spelling that only a dropped letter leads to still has a way back" with scenarios {
  with_samples(() => {
    // Ч alone is Ch, and a blank isn't a name.
    expect section_of(run_on("ЧЬ,Ь", "2018"), "More") == """
      More than one way back
      Latin  Name  ID  Also reads as
             Ь     2   the same, with ъ or ь added
      CH     ЧЬ    1   the same, with ъ or ь added
      """
  })
}

test "the tables are compared side by side" with scenarios {
  with_samples(() => {
    expect section_of(run_on("Абай,Асхат,Ашат,Аягөз,Орал,Іле", "2017 2018 2021"), "Comparison")
      == """
        Comparison
        Table  Converted  Held  Merged  Reversible  Not reversible  Moved  To refile
        2017           5     1       0           3               2      2          1
        2018           6     0       2           0               6      5          2
        2021           5     1       0           3               2      2          1
        2018 drops ъ and ь, so no name is reversible. For 1 name, that is the only doubt.
        """
  })
}

test "a register with no names has a report with nothing in it" with scenarios {
  with_samples(() => {
    write_file("empty", "name\n")
    expect run_command("--source kazakh empty 2021").stdout == """
      Comparison
      Table  Converted  Held  Merged  Reversible  Not reversible  Moved  To refile
      2021           0     0       0           0               0      0          0

      == 2021 ==

      Index: none

      Collisions: none

      More than one way back: none

      Held for review: none

      """
  })
}

test "a reader that stops early, as head does, ends the command with 141" with scenarios {
  with_samples(() => {
    write_file("register", "name\nШу\n")
    process = start_command("--source kazakh register 2021")
    process.close_output()
    expect process.wait_for_exit(1m) == 141
  })
}
