// What else a name's Latin reads as.
import server/scenarios { write_file }
import ../main {
  basic_letters, basic_spellings, section_of, whole_report, with_samples, write_table,
}

test "other ways back are listed, and a list that's cut short says so" with scenarios {
  with_samples(() => {
    expect section_of(whole_report("Абай,Орал,Хантай", "2021 --ways 3"), "More") == """
      More than one way back
      Latin   Name    ID  Also reads as
      Abai    Абай    1   Абаи
      Hantai  Хантай  3   Хантаи | Һантаи | Һантай
      """
    expect section_of(whole_report("Хантай", "2021 --ways 2"), "More")
      .ends_with("  Хантаи | Һантаи | and more")
    expect section_of(whole_report("Һантай", "2021 --ways 1"), "More")
      .ends_with("  Хантаи | and more")
    expect whole_report("Абай", "2021 --ways 0").exit_code == 2
  })
}

test "--ways cuts a long list short, and leaves one that just fits" with scenarios {
  with_samples(() => {
    write_table(
      "a.txt",
      basic_letters,
      "{basic_spellings}, й i, и i, һ h, х h".replace("і ı", "і i"),
    )
    result = whole_report("Хантай,Абай,Ақсу", "--ways 2 a.txt")
    expect result.exit_code == 0
    expect result.stdout == """
      Comparison
      Table  Converted  Held  Merged  Reversible  Not reversible  Moved  To refile
      a.txt          3     0       0           1               2      0          0

      == a.txt ==

      Index
      No.  Was  Latin   Name    ID  Notes
        1    1  Abai    Абай    2   ambiguous
        2    2  Aqsu    Ақсу    3   reversible
        3    3  Hantai  Хантай  1   ambiguous

      Collisions: none

      More than one way back
      Latin   Name    ID  Also reads as
      Abai    Абай    2   Абаи | Абаі
      Hantai  Хантай  1   Хантаи | Хантаі | and more

      Held for review: none

      """
  })
}

test "a way back isn't listed if its capitals would give other Latin" with scenarios {
  with_samples(() => {
    // Ц-2 is Ts-2, and АЦ is ATS.
    write_file("table", "[letters]\nA a\nS s\nT t\n[spellings]\nа a\nс s\nт t\nц ts")
    expect section_of(whole_report("ТС-2,АТс,АТС,Ца", "table"), "More") == """
      More than one way back
      Latin  Name  ID  Also reads as
      ATS    АТС   3   АЦ
      Tsa    Ца    4   Тса
      """
  })
}
