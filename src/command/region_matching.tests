// Which places are in the region that's asked for, and when it's refused.
import server/scenarios { run_command, write_file }
import ../main { extract_for, refusal, section_of, with_samples, write_basic_table }

type Space = ordinary | no_break | narrow_no_break | figure | thin
type Gap = List<Space> where 1 <= it.size <= 3

table typed_space(space: Space) -> Str {
  :ordinary        => " "
  :no_break        => "\u{a0}"
  :narrow_no_break => "\u{202f}"
  :figure          => "\u{2007}"
  :thin            => "\u{2009}"
}

// Each gap follows one of the region's words.
fn spaced_region(gaps: [Gap; 3]) -> Text {
  spaces = gaps.map(gap => gap.map(space => typed_space(space)).join(""))
  "Шығыс{spaces[0]}Қазақстан{spaces[1]}облысы{spaces[2]}"
}

test "a region is matched whole and by its capitals, apart from spaces around it" with scenarios {
  with_samples(() => {
    write_basic_table("a.txt")
    register = """
      Region ;name
       Алматы облысы ;Есік
      Алматы;Алатау
      Алматы;Алмалы
      алматы облысы;Бақ
      ;Арал
      Алматы облысы;Ақсу
      Алматы облысы 2;Мерке

      """
    write_file("register", register)
    result = run_command("--source kazakh --region ' Алматы облысы' register a.txt")
    expect result.exit_code == 0
    expect result.stdout == """
      Region: Алматы облысы
      Places with an unclear region: 1 (the first is line 6)

      Comparison
      Table  Converted  Held  Merged  Reversible  Not reversible  Moved  To refile
      a.txt          2     0       0           2               0      1          1

      == a.txt ==

      Index
      No.  Was  Latin  Name  ID      Notes
        3    1  Aqsu   Ақсу  line 7  reversible, refile
        6    6  Esık   Есік  line 2  reversible

      Collisions: none

      More than one way back: none

      Held for review: none

      """
  })
}

test "how a region's accent was typed makes no difference" with scenarios {
  with_samples(() => {
    places = "Шу:Абай,Орал:Абаи\u{306},Тараз:Абаи"
    result = extract_for("Абаи\u{306}", places, "2021")
    expect result == extract_for("Абай", places, "2021")
    expect result.stdout.starts_with("Region: Абай\n\n")
    expect section_of(result, "Index") == """
      Index
      No.  Was  Latin  Name  ID  Notes
        1    1  Oral   Орал  2   reversible
        2    3  Şu     Шу    1   reversible, refile
      """
  })
}

test "a run of spaces counts as one in a region, but not in a name" with scenarios {
  with_samples(() => {
    write_basic_table("a.txt")
    places = "Есік:Алматы II,Ақ  су:Алматы II,Ақ су:Алматы \u{a0}II,Мерке:Алматы-II,Алатау:Алматы"
    result = extract_for("Алматы\u{a0} II", places, "a.txt")
    expect result.exit_code == 0
    expect result.stdout == """
      Region: Алматы II

      Comparison
      Table  Converted  Held  Merged  Reversible  Not reversible  Moved  To refile
      a.txt          3     0       0           3               0      2          0

      == a.txt ==

      Index
      No.  Was  Latin   Name    ID  Notes
        2    1  Aq  su  Ақ  су  2   reversible
        3    2  Aq su   Ақ су   3   reversible
        4    4  Esık    Есік    1   reversible

      Collisions: none

      More than one way back: none

      Held for review: none

      """
  })
}

test "an extract is the same however its region is spaced" (cell: [Gap; 3], option: [Gap; 3])
    with scenarios {
  with_samples(() => {
    plain = "Шығыс Қазақстан облысы"
    others = "Семей:{plain},Шар:ШығысҚазақстан облысы,Абай:Шығыс-Қазақстан облысы"
    result = extract_for(spaced_region(option), "Самар:{spaced_region(cell)},{others}", "2021")
    expect result == extract_for(plain, "Самар:{plain},{others}", "2021")
    expect section_of(result, "Region") == "Region: {plain}"
    expect section_of(result, "Index") == """
      Index
      No.  Was  Latin  Name   ID  Notes
        2    2  Samar  Самар  1   reversible
        3    3  Semei  Семей  2   ambiguous
      """
  })
}

test "a region's heading stays on one line" with scenarios {
  with_samples(() => {
    expect extract_for("Батыс\nҚазақстан", "Орал:\"Батыс\nҚазақстан\"", "2021").stdout
      .starts_with("Region: Батыс\u{fffd}Қазақстан\n\nComparison\n")
  })
}

test "a blank region is refused, though some cells are blank" with scenarios {
  with_samples(() => {
    expect extract_for(each("", " "), "Шу:,Орал: ,Тараз:Жамбыл", "2021")
      == refusal(`register: no place is in the region ""`)
  })
}

test "a region that has no place, or no single column, is refused" with scenarios {
  with_samples(() => {
    write_basic_table("a.txt")
    expect extract_for("Жамбул", "Тараз:Жамбыл,Ақсу:Павлодар", "a.txt")
      == refusal(`register: no place is in the region "Жамбул"`)

    write_file(
      "register.csv",
      each("id,name,oblast\n1,Тараз,Жамбыл\n", "region,name,region\nЖамбыл,Тараз,31\n"),
    )
    expect run_command("--source kazakh --region Жамбыл register.csv a.txt")
      == refusal("register.csv: the first row needs just one column called region")
  })
}

test "without the option, region columns are ignored" with scenarios {
  with_samples(() => {
    write_basic_table("a.txt")
    write_file("register", "id,region,name,region\n1,Жамбыл,Тараз,31\n2,,Ақсу,55\n")
    result = run_command("--source kazakh register a.txt")
    expect result.exit_code == 0
    expect result.stdout == """
      Comparison
      Table  Converted  Held  Merged  Reversible  Not reversible  Moved  To refile
      a.txt          2     0       0           2               0      0          0

      == a.txt ==

      Index
      No.  Was  Latin  Name   ID  Notes
        1    1  Aqsu   Ақсу   2   reversible
        2    2  Taraz  Тараз  1   reversible

      Collisions: none

      More than one way back: none

      Held for review: none

      """
  })
}
