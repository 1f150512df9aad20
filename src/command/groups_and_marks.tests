// Rows that spell several letters, or only fit at the edge of a word.
import server/scenarios
import ../main { refusal, whole_report, with_samples, write_table }

test "a group can merge names that single letters keep apart" with scenarios {
  with_samples(() => {
    write_table("a.txt", "A a, I i, L l, Q q, T t, Y y", "а a, и i, қ q, л l, т t, ы y, я ya")
    write_table(
      "b.txt",
      "A a, I i, L l, Q q, T t, Y y",
      "а a, и i, қ q, л l, т t, ы y, я ya, ия ia",
    )
    result = whole_report("Қиялы,Қиалы,Алты", "a.txt b.txt")
    expect result.exit_code == 0
    expect result.stdout == """
      Comparison
      Table  Converted  Held  Merged  Reversible  Not reversible  Moved  To refile
      a.txt          3     0       0           2               1      0          0
      b.txt          3     0       2           1               2      0          0

      == a.txt ==

      Index
      No.  Was  Latin   Name   ID  Notes
        1    1  Alty    Алты   3   reversible
        2    2  Qialy   Қиалы  2   reversible
        3    3  Qiyaly  Қиялы  1   ambiguous

      Collisions: none

      More than one way back
      Latin   Name   ID  Also reads as
      Qiyaly  Қиялы  1   Қиыалы

      Held for review: none

      == b.txt ==

      Index
      No.  Was  Latin  Name   ID  Notes
        1    1  Alty   Алты   3   reversible
        2    2  Qialy  Қиалы  2   ambiguous, merges
        3    3  Qialy  Қиялы  1   ambiguous, merges

      Collisions
      Latin  Name   ID
      Qialy  Қиалы  2
             Қиялы  1

      More than one way back
      Latin  Name   ID  Also reads as
      Qialy  Қиалы  2   Қиялы
      Qialy  Қиялы  1   Қиалы

      Held for review: none

      """
  })
}

test "a group's capitals follow the pairs and its neighbors" with scenarios {
  with_samples(() => {
    write_table(
      "a.txt",
      "A a, B b, C c, D d, I ı, İ i, J j, Q q, L l, M m, O o, U u, X x, Y y, Ä ä",
      "а a, б b, д d, дж c, ж j, и i, ия iı, қ q, л l, м m, о o, у u, х x, ы y, я ä",
    )
    result = whole_report("Джамбул,ДЖАМБУЛ,ДЖамбул,Дж-2,Ия,ИЯ,Ходжа,ХОДжА,ҚИЯЛЫ,ҚиЯлы", "a.txt")
    expect result.exit_code == 0
    expect result.stdout == """
      Comparison
      Table  Converted  Held  Merged  Reversible  Not reversible  Moved  To refile
      a.txt         10     0       0           9               1      0          0

      == a.txt ==

      Index
      No.  Was  Latin    Name     ID  Notes
        1    1  C-2      Дж-2     4   ambiguous
        2    2  Cambul   Джамбул  1   reversible
        3    3  CAMBUL   ДЖАМБУЛ  2   reversible
        4    4  DJambul  ДЖамбул  3   reversible
        5    5  İı       Ия       5   reversible
        6    6  İI       ИЯ       6   reversible
        7    7  QİILY    ҚИЯЛЫ    9   reversible
        8    8  QiÄly    ҚиЯлы    10  reversible
        9    9  Xoca     Ходжа    7   reversible
       10   10  XODjA    ХОДжА    8   reversible

      Collisions: none

      More than one way back
      Latin  Name  ID  Also reads as
      C-2    Дж-2  4   ДЖ-2

      Held for review: none

      """
  })
}

test "a name is reversible if groups rule out its other readings" with scenarios {
  with_samples(() => {
    write_table(
      "a.txt",
      "A a, H h, I i, S s, Sh sh, T t, Y y, '",
      "а a, и i, й i, йа ya, с s, сх s'h, т t, х h, ш sh",
    )
    (name, latin) = ("Т" + "иа".repeat(60), "T" + "ia".repeat(60))
    result = whole_report("Асхат,Ашат,АШАТ,{name},Тай", "a.txt")
    expect result.exit_code == 0

    // The long name makes the columns too wide to show here.
    expect result.stdout.lines().map(line => line.words().list().join(" ")).join("\n") == """
      Comparison
      Table Converted Held Merged Reversible Not reversible Moved To refile
      a.txt 5 0 0 4 1 0 0

      == a.txt ==

      Index
      No. Was Latin Name ID Notes
      1 1 As'hat Асхат 1 reversible
      2 2 Ashat Ашат 2 reversible
      3 3 ASHAT АШАТ 3 reversible
      4 4 Tai Тай 5 ambiguous
      5 5 {latin} {name} 4 reversible

      Collisions: none

      More than one way back
      Latin Name ID Also reads as
      Tai Тай 5 Таи

      Held for review: none
      """
  })
}

test "marked rows only fit at the edges of words" with scenarios {
  with_samples(() => {
    write_table(
      "a.txt",
      "A a, B b, D d, E e, I ı, İ i, J j, K k, L l, Q q, S s, T t, Y y",
      "а a, б b, д d, е e, ^е ye, и i, й j, ий$ y, к k, қ q, л l, с s, т t, і ı, ^э e",
    )
    result = whole_report("Есіл,ЕСІЛ,Ақ-Есіл,Е. Бекет,Бес ел,Ескелді,Эксе,Лесий 2,Лесийлі", "a.txt")
    expect result.exit_code == 0
    expect result.stdout == """
      Comparison
      Table  Converted  Held  Merged  Reversible  Not reversible  Moved  To refile
      a.txt          9     0       0           9               0      7          4

      == a.txt ==

      Index
      No.  Was  Latin      Name      ID  Notes
        1    1  Aq-Yesıl   Ақ-Есіл   3   reversible
        2    2  Bes yel    Бес ел    5   reversible
        3    9  Ekse       Эксе      7   reversible, refile
        4    8  Lesijlı    Лесийлі   9   reversible, refile
        5    7  Lesy 2     Лесий 2   8   reversible, refile
        6    3  Ye. Beket  Е. Бекет  4   reversible
        7    5  Yesıl      Есіл      1   reversible
        8    6  YESIL      ЕСІЛ      2   reversible
        9    4  Yeskeldı   Ескелді   6   reversible, refile

      Collisions: none

      More than one way back: none

      Held for review: none

      """
  })
}

test "where several rows fit, letters count first and then marks" with scenarios {
  with_samples(() => {
    write_table(
      "a.txt",
      "A a, B b, D d, C c, E e, F f, G g, H h, K k, L l, O o, T t, X x",
      "а a, а$ b, ^а c, ^а$ d, к k, л l, о o, т t, олк$ x, ^то e, толт f, та$ g, ^та h",
    )
    result = whole_report("А Ал Ала Лал,Ата Та Тата,Толк Толт,Ттолк Ттолко", "a.txt")
    expect result.exit_code == 0
    expect result.stdout == """
      Comparison
      Table  Converted  Held  Merged  Reversible  Not reversible  Moved  To refile
      a.txt          4     0       0           2               2      0          0

      == a.txt ==

      Index
      No.  Was  Latin         Name          ID  Notes
        1    1  D Cl Clb Lal  А Ал Ала Лал  1   reversible
        2    2  Cg H Hg       Ата Та Тата   2   ambiguous
        3    3  Elk F         Толк Толт     3   ambiguous
        4    4  Ttx Ttolko    Ттолк Ттолко  4   reversible

      Collisions: none

      More than one way back
      Latin    Name         ID  Also reads as
      Cg H Hg  Ата Та Тата  2   Ата ТА Тата
      Elk F    Толк Толт    3   Толк ТОЛТ

      Held for review: none

      """
  })
}

test "a marked row that's repeated or dropped is refused" with scenarios {
  with_samples(() => {
    write_table("a.txt", "E e, L l, Y y", "^е ye, е e, е$ e, л l, ^е e")
    expect whole_report("Ел", "a.txt") == refusal("a.txt:11: ^е is spelled twice")
    write_table("a.txt", "E e, L l, Y y", "^е ye, е e, л l, ь y, ь$ (dropped)")
    expect whole_report("Ель", "a.txt")
      == refusal("a.txt:11: ь$ can't be dropped, since it isn't one unmarked letter")
  })
}
