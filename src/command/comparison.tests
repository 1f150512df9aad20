// The Comparison of the tables.
import server/scenarios
import ../main { section_of, whole_report, with_samples, write_basic_table }

test "the tables are compared side by side" with scenarios {
  with_samples(() => {
    expect section_of(
      whole_report("Абай,Асхат,Ашат,Аягөз,Орал,Іле", "2017 2018 2021"),
      "Comparison",
    ) == """
      Comparison
      Table  Converted  Held  Merged  Reversible  Not reversible  Moved  To refile
      2017           5     1       0           3               2      2          1
      2018           6     0       2           0               6      5          2
      2021           5     1       0           3               2      2          1
      2018 drops ъ and ь, so no name is reversible. For 1 name, that is the only doubt.
      """
  })
}

test "the Comparison's Table column fits a long path" with scenarios {
  with_samples(() => {
    path = "ministry/alphabet-commission/proposals/february-2018.txt"
    write_basic_table("2017.txt")
    write_basic_table(path, "ш sh")
    result = whole_report("Тараз,Шу,Ақсу,Ұлытау,Тобыл", "2017.txt {path}")
    expect result.exit_code == 0
    expect result.stdout == """
      Comparison
      Table{" ".repeat(51)}  Converted  Held  Merged  Reversible  Not reversible  Moved  To refile
      2017.txt{" ".repeat(48)}          3     2       0           3               0      0          0
      {path}          4     1       0           4               0      3          1

      == 2017.txt ==

      Index
      No.  Was  Latin  Name   ID  Notes
        1    1  Aqsu   Ақсу   3   reversible
        2    2  Taraz  Тараз  1   reversible
        3    3  Tobyl  Тобыл  5   reversible

      Collisions: none

      More than one way back: none

      Held for review
      Name    ID  Reason
      Шу      2   unmapped Ш (U+0428 CYRILLIC CAPITAL LETTER SHA)
      Ұлытау  4   unmapped Ұ (U+04B0 CYRILLIC CAPITAL LETTER STRAIGHT U WITH STROKE)

      == {path} ==

      Index
      No.  Was  Latin  Name   ID  Notes
        1    1  Aqsu   Ақсу   3   reversible
        2    4  Shu    Шу     2   reversible, refile
        3    2  Taraz  Тараз  1   reversible
        4    3  Tobyl  Тобыл  5   reversible

      Collisions: none

      More than one way back: none

      Held for review
      Name    ID  Reason
      Ұлытау  4   unmapped Ұ (U+04B0 CYRILLIC CAPITAL LETTER STRAIGHT U WITH STROKE)

      """
  })
}
