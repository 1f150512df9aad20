// The warning about places whose region is unclear.
import unicode
import server/scenarios { run_command, write_file }
import ../main { extract_for, with_samples, write_basic_table }

// The Latin letters are c, z and those of II.
table Cell          | typed: Str              | is_unclear: Bool {
  plain             | "Шығыс"                 | false
  accent_apart      | "Абаи\u{306}"           | false
  latin_word        | "Алматы II"             | false
  latin_after_sign  | "Алматы-II"             | false
  blank             | ""                      | true
  only_spaces       | " \u{a0}"               | true
  lookalike         | "Шығы\u{63}"            | true
  two_lookalikes    | "Шығы\u{63} Қа\u{7a}ақ" | true
  unlike_any_letter | "Тара\u{7a}"            | true
}

// A place with no name is held, and one with no id is known by its line.
data DrawnPlace { cell: Cell, has_name: Bool, has_id: Bool }
type DrawnPlaces = List<DrawnPlace> where it.size <= 8

test "an extract says how many places have an unclear region" with scenarios {
  with_samples(() => {
    write_basic_table("a.txt")
    places = "Өскемен:Шығыс Қазақстан,Самар:Шығыс  Қазақстан,Ақжар:Шығыс\u{a0}Қазақстан,"
      + "Белоусы:Шығы\u{63} Қазақстан,Тараз:,Орал:Батыс Қазақстан"
    result = extract_for("Шығыс Қазақстан", places, "a.txt")
    expect result.exit_code == 0
    expect result.stdout == """
      Region: Шығыс Қазақстан
      Places with an unclear region: 2 (the first is 4)

      Comparison
      Table  Converted  Held  Merged  Reversible  Not reversible  Moved  To refile
      a.txt          3     0       0           3               0      0          0

      == a.txt ==

      Index
      No.  Was  Latin    Name     ID  Notes
        1    1  Aqjar    Ақжар    3   reversible
        4    4  Öskemen  Өскемен  1   reversible
        5    5  Samar    Самар    2   reversible

      Collisions: none

      More than one way back: none

      Held for review: none

      """
  })
}

test "every extract counts every unclear cell, and names the first" (places: DrawnPlaces)
    with scenarios {
  with_samples(() => {
    var rows = "id,name,region\n0,Орал,Батыс\n", unclear_ids = List<Text>()
    for at, place in places {
      id = if place.has_id { "{9 - at}" } else { "" }
      rows.add("{id},{if place.has_name { "Шу" } else { "" }},{place.cell.typed}\n")
      if place.cell.is_unclear {
        unclear_ids.push(if place.has_id { id } else { "line {at + 3}" })
      }
    }

    write_file("register", rows)
    warning = match unclear_ids.first() {
      some(id) => "Places with an unclear region: {unclear_ids.size} (the first is {id})\n"
      none => ""
    }

    regions = Set.of(places.map(place => copy place.cell.typed) + ["Батыс"])
    for region in regions.filter(typed => not unicode.trim(typed).is_empty()) {
      result = run_command("--source kazakh --region '{region}' register 2021")
      expect result.stdout.starts_with("Region: {unicode.nfc(region)}\n{warning}\nComparison\n")
    }

    expect not run_command("--source kazakh register 2021").stdout.contains("unclear")
  })
}

test "a cell with a tab or a small first letter is another region, not unclear" with scenarios {
  with_samples(() => {
    write_basic_table("a.txt")
    places = "Ақжар:Шығыс\u{202f}Қазақстан,Өскемен:Шығыс\tҚазақстан,"
      + "Самар:шығыс Қазақстан,Таскескен:Шығыс Қазақстан"
    result = extract_for("Шығыс Қазақстан", places, "a.txt")
    expect result.exit_code == 0
    expect result.stdout == """
      Region: Шығыс Қазақстан

      Comparison
      Table  Converted  Held  Merged  Reversible  Not reversible  Moved  To refile
      a.txt          2     0       0           2               0      0          0

      == a.txt ==

      Index
      No.  Was  Latin      Name       ID  Notes
        1    1  Aqjar      Ақжар      1   reversible
        4    4  Taskesken  Таскескен  4   reversible

      Collisions: none

      More than one way back: none

      Held for review: none

      """
  })
}

test "the id of a place with an unclear region is shown as the lists would show it" with scenarios {
  with_samples(() => {
    write_file("register", "id,name,region\n\" 1\n\u{1b}a \",Шу,\n2,Орал,Батыс\n")
    expect run_command("--source kazakh --region Батыс register 2021").stdout.lines()[1]
      == "Places with an unclear region: 1 (the first is 1\u{fffd}\u{fffd}a)"
  })
}
