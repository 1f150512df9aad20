// What a region's extract lists and counts.
import server/scenarios { run_command, write_file }
import ../main { extract_for, section_of, with_samples, write_basic_table, write_table }

test "a region's rows keep their positions and notes from the whole index" with scenarios {
  with_samples(() => {
    write_basic_table("a.txt")
    places = "Тараз:Жамбыл,Есіл:Ақмола,Ақкөл:Ақмола,Мерке:Жамбыл,"
      + "Ақкөл:Жамбыл,Қосалқы-1:Ақмола,Орал:Батыс Қазақстан,Атбасар:Ақмола"
    result = extract_for("Ақмола", places, "a.txt")
    expect result.exit_code == 0
    expect result.stdout == """
      Region: Ақмола

      Comparison
      Table  Converted  Held  Merged  Reversible  Not reversible  Moved  To refile
      a.txt          4     0       0           4               0      1          1

      == a.txt ==

      Index
      No.  Was  Latin      Name       ID  Notes
        1    1  Aqköl      Ақкөл      3   reversible
        3    3  Atbasar    Атбасар    8   reversible
        4    4  Esıl       Есіл       2   reversible
        7    5  Qosalqy-1  Қосалқы-1  6   reversible, refile

      Collisions: none

      More than one way back: none

      Held for review: none

      """
  })
}

test "each table's numbers count just the region's places" with scenarios {
  with_samples(() => {
    write_basic_table("a.txt")
    write_basic_table("b.txt", "ь (dropped), я ia")
    places = "Тоболь:Қостанай,Баят:Қостанай,Ақсу:Павлодар,Бестөбе:Қостанай,"
      + "Шу:Жамбыл,Тараз:Жамбыл,Рузаль:Павлодар,Есіл:Ақмола"
    result = extract_for("Қостанай", places, "a.txt b.txt")
    expect result.exit_code == 0
    expect result.stdout == """
      Region: Қостанай

      Comparison
      Table  Converted  Held  Merged  Reversible  Not reversible  Moved  To refile
      a.txt          1     2       0           1               0      0          0
      b.txt          3     0       0           0               3      0          0
      b.txt drops ь, so no name is reversible. For 2 names, that is the only doubt.

      == a.txt ==

      Index
      No.  Was  Latin    Name     ID  Notes
        2    2  Bestöbe  Бестөбе  4   reversible

      Collisions: none

      More than one way back: none

      Held for review
      Name    ID  Reason
      Тоболь  1   unmapped ь (U+044C CYRILLIC SMALL LETTER SOFT SIGN)
      Баят    2   unmapped я (U+044F CYRILLIC SMALL LETTER YA)

      == b.txt ==

      Index
      No.  Was  Latin    Name     ID  Notes
        2    2  Baiat    Баят     2   could hide a letter
        3    3  Bestöbe  Бестөбе  4   could hide a letter
        7    7  Tobol    Тоболь   1   loses a letter

      Collisions: none

      More than one way back
      Latin    Name     ID  Also reads as
      Baiat    Баят     2   perhaps another spelling with ь
      Bestöbe  Бестөбе  4   perhaps another spelling with ь
      Tobol    Тоболь   1   Тобол

      Held for review: none

      """
  })
}

test "places with the same id and name are told apart by their regions" with scenarios {
  with_samples(() => {
    write_file("register", "id,name,region\n1,Шу,Абай\n1,Шу,Жамбыл\n")
    expect section_of(run_command("--source kazakh --region Жамбыл register 2021"), "Index") == """
      Index
      No.  Was  Latin  Name  ID  Notes
        2    2  Şu     Шу    1   reversible
      """
  })
}

test "a region whose places are all held has an empty index" with scenarios {
  with_samples(() => {
    write_basic_table("a.txt")
    result = extract_for("Жамбыл", "Шу:Жамбыл,Ақсу:Павлодар,Шар:Абай", "a.txt")
    expect result.exit_code == 0
    expect result.stdout == """
      Region: Жамбыл

      Comparison
      Table  Converted  Held  Merged  Reversible  Not reversible  Moved  To refile
      a.txt          0     1       0           0               0      0          0

      == a.txt ==

      Index: none

      Collisions: none

      More than one way back: none

      Held for review
      Name  ID  Reason
      Шу    1   unmapped Ш (U+0428 CYRILLIC CAPITAL LETTER SHA)

      """
  })
}

test "a collision inside a region is listed" with scenarios {
  with_samples(() => {
    write_table(
      "a.txt",
      "A a, H h, L l, R r, S s, T t, Y y, Z z",
      "а a, з z, л l, р r, с s, т t, х h, ш sh, ы y",
    )
    places = "Асхат:Абай,Арал:Қызылорда,Ашат:Абай,Ашыл:Қызылорда,Алаш:Абай,Тараз:Жамбыл"
    result = extract_for("Абай", places, "a.txt")
    expect result.exit_code == 0
    expect result.stdout == """
      Region: Абай

      Comparison
      Table  Converted  Held  Merged  Reversible  Not reversible  Moved  To refile
      a.txt          3     0       2           0               3      0          0

      == a.txt ==

      Index
      No.  Was  Latin  Name   ID  Notes
        1    1  Alash  Алаш   5   ambiguous
        3    3  Ashat  Асхат  1   ambiguous, merges
        4    4  Ashat  Ашат   3   ambiguous, merges

      Collisions
      Latin  Name   ID
      Ashat  Асхат  1
             Ашат   3

      More than one way back
      Latin  Name   ID  Also reads as
      Alash  Алаш   5   Аласх
      Ashat  Асхат  1   Ашат
      Ashat  Ашат   3   Асхат

      Held for review: none

      """
  })
}

test "a collision that crosses a region's border is listed whole, and no other" with scenarios {
  with_samples(() => {
    places = "Іле:Абай,Ашат:Жамбыл,Иле:Жамбыл,Асхат:Жамбыл,Іле:,Ая/:Жамбыл,Іл/:Абай"
    expect extract_for("Абай", places, "2018").stdout == """
      Region: Абай
      Places with an unclear region: 1 (the first is 5)

      Comparison
      Table  Converted  Held  Merged  Reversible  Not reversible  Moved  To refile
      2018           1     1       1           0               1      0          0
      2018 drops ъ and ь, so no name is reversible. For 0 names, that is the only doubt.

      == 2018 ==

      Index
      No.  Was  Latin  Name  ID  Notes
        4    4  Ile    Іле   1   ambiguous, merges

      Collisions
      Latin  Name  ID
      Ile    Иле   3
             Іле   1
             Іле   5

      More than one way back
      Latin  Name  ID  Also reads as
      Ile    Іле   1   Иле | Илэ | Йле | Йлэ | Ілэ

      Held for review
      Name  ID  Reason
      Іл/   7   unmapped / (U+002F SOLIDUS)

      """
  })
}

test "a collision lists its places from every region, but Merged counts one's" with scenarios {
  with_samples(() => {
    write_basic_table("a.txt", "х h, ш sh")
    result = extract_for("Жамбыл", "Асхат:Абай,Ашат:Жамбыл,Тараз:Жамбыл,Асхат:Ақмола", "a.txt")
    expect result.exit_code == 0
    expect result.stdout == """
      Region: Жамбыл

      Comparison
      Table  Converted  Held  Merged  Reversible  Not reversible  Moved  To refile
      a.txt          2     0       1           1               1      0          0

      == a.txt ==

      Index
      No.  Was  Latin  Name   ID  Notes
        3    3  Ashat  Ашат   2   ambiguous, merges
        4    4  Taraz  Тараз  3   reversible

      Collisions
      Latin  Name   ID
      Ashat  Асхат  1
             Асхат  4
             Ашат   2

      More than one way back
      Latin  Name  ID  Also reads as
      Ashat  Ашат  2   Асхат

      Held for review: none

      """
  })
}
