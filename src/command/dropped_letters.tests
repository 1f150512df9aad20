// Tables that drop a letter.
import server/scenarios
import ../main {
  refusal_at, section_of, whole_report, with_samples, write_basic_table, write_table,
}

test "a dropped letter gives every name another way back" with scenarios {
  with_samples(() => {
    expect section_of(whole_report("Орал,Ульба", "2018"), "More") == """
      More than one way back
      Latin  Name   ID  Also reads as
      Oral   Орал   1   perhaps another spelling with ъ or ь
      Ýlba   Ульба  2   Улба
      """
  })
}

test "a spelling that only a dropped letter leads to still has a way back" with scenarios {
  with_samples(() => {
    // Ч alone is Ch, and a blank isn't a name.
    expect section_of(whole_report("ЧЬ,Ь", "2018"), "More") == """
      More than one way back
      Latin  Name  ID  Also reads as
             Ь     2   perhaps another spelling with ъ or ь
      CH     ЧЬ    1   perhaps another spelling with ъ or ь
      """
  })
}

test "a way back that needs a dropped letter is only said to be possible" with scenarios {
  with_samples(() => {
    write_basic_table("a.txt", "х h, ш sh, сх s-h, ^шу$ chw, ъ (dropped), ь (dropped)")
    result = whole_report("Шу,Ашат,Асьхат", "a.txt")
    expect result.exit_code == 0
    expect result.stdout == """
      Comparison
      Table  Converted  Held  Merged  Reversible  Not reversible  Moved  To refile
      a.txt          3     0       2           0               3      0          0
      a.txt drops ъ and ь, so no name is reversible. For 2 names, that is the only doubt.

      == a.txt ==

      Index
      No.  Was  Latin  Name    ID  Notes
        1    1  Ashat  Асьхат  3   loses a letter, merges
        2    2  Ashat  Ашат    2   could hide a letter, merges
        3    3  Chw    Шу      1   could hide a letter

      Collisions
      Latin  Name    ID
      Ashat  Асьхат  3
             Ашат    2

      More than one way back
      Latin  Name    ID  Also reads as
      Ashat  Асьхат  3   Ашат
      Ashat  Ашат    2   perhaps another spelling with ъ or ь
      Chw    Шу      1   perhaps another spelling with ъ or ь

      Held for review: none

      """
  })
}

test "names merge though a dropped word leaves a space, or nothing at all" with scenarios {
  with_samples(() => {
    result = whole_report("Ь,Тобол ь,Ъ,Тобол", "2018")
    expect section_of(result, "Collisions") == """
      Collisions
      Latin    Name     ID
      Tobol    Тобол    4
               Тобол ь  2
      (blank)  Ъ        3
               Ь        1
      """
    expect section_of(result, "Index").count(", merges") == 4
  })
}

test "names that lose all their letters merge under (blank)" with scenarios {
  with_samples(() => {
    write_basic_table("a.txt", "ь (dropped), ъ (dropped)")
    result = whole_report("Ь,Ъ,Ақсу", "a.txt")
    expect result.exit_code == 0
    expect result.stdout == """
      Comparison
      Table  Converted  Held  Merged  Reversible  Not reversible  Moved  To refile
      a.txt          3     0       2           0               3      3          1
      a.txt drops ъ and ь, so no name is reversible. For 1 name, that is the only doubt.

      == a.txt ==

      Index
      No.  Was  Latin  Name  ID  Notes
        1    2         Ъ     2   loses a letter, merges
        2    3         Ь     1   loses a letter, merges
        3    1  Aqsu   Ақсу  3   could hide a letter, refile

      Collisions
      Latin    Name  ID
      (blank)  Ъ     2
               Ь     1

      More than one way back
      Latin  Name  ID  Also reads as
             Ъ     2   perhaps another spelling with ъ or ь
             Ь     1   perhaps another spelling with ъ or ь
      Aqsu   Ақсу  3   perhaps another spelling with ъ or ь

      Held for review: none

      """
  })
}

test "a space that a dropped word leaves doesn't move a name" with scenarios {
  with_samples(() => {
    expect section_of(whole_report("ь Орал,Алматы,Орал", "2018"), "Index") == """
      Index
      No.  Was  Latin   Name    ID  Notes
        1    1  Almaty  Алматы  2   could hide a letter
        2    2  Oral    Орал    3   could hide a letter, merges
        3    3   Oral   ь Орал  1   loses a letter, merges
      """
  })
}

test "a group can map a letter that's dropped or unmapped alone" with scenarios {
  with_samples(() => {
    write_table(
      "a.txt",
      "A a, B b, D d, E e, I i, L l, O o, Q q, P p, T t, Y y, Z z",
      "а a, б b, д d, е e, з z, ия ia, қ q, л l, о o, п p, т t, ъ (dropped), ъе ie, "
        + "ы y, ь (dropped)",
    )
    result = whole_report("Подъезд,Тоболь,Қиялы,Аяқ,Қиятас,Қиятая", "a.txt")
    expect result.exit_code == 0
    expect result.stdout == """
      Comparison
      Table  Converted  Held  Merged  Reversible  Not reversible  Moved  To refile
      a.txt          3     3       0           0               3      0          0
      a.txt drops ъ and ь, so no name is reversible. For 2 names, that is the only doubt.

      == a.txt ==

      Index
      No.  Was  Latin    Name     ID  Notes
        1    1  Qialy    Қиялы    3   could hide a letter
        2    2  Podiezd  Подъезд  1   could hide a letter
        3    3  Tobol    Тоболь   2   loses a letter

      Collisions: none

      More than one way back
      Latin    Name     ID  Also reads as
      Qialy    Қиялы    3   perhaps another spelling with ъ or ь
      Podiezd  Подъезд  1   perhaps another spelling with ъ or ь
      Tobol    Тоболь   2   Тобол

      Held for review
      Name    ID  Reason
      Аяқ     4   unmapped я (U+044F CYRILLIC SMALL LETTER YA)
      Қиятас  5   unmapped с (U+0441 CYRILLIC SMALL LETTER ES)
      Қиятая  6   unmapped я (U+044F CYRILLIC SMALL LETTER YA)

      """
  })
}

test "a mistyped (dropped) is refused" with scenarios {
  with_samples(() => {
    advice = "isn't a spelling: to drop a letter, write (dropped)"
    write_basic_table("a.txt", "ъ (dropped), ь (droped)")
    expect whole_report("Тараз", "a.txt") == refusal_at("a.txt", "ь (droped)", "(droped) {advice}")
    write_basic_table("a.txt", "ъ dropped, ь (dropped)")
    expect whole_report("Тараз", "a.txt") == refusal_at("a.txt", "ъ dropped", "dropped {advice}")
  })
}
