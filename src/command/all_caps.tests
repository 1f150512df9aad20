// Which all-caps forms a table may have.
import server/scenarios { write_file }
import ../main { basic_letters, refusal_at, whole_report, with_samples, write_basic_table }
import ../samples { text_2021 }

test "a small letter is refused as an all-caps form, though it isn't listed" with scenarios {
  with_samples(() => {
    write_basic_table("a.txt", letters: basic_letters.replace("Ñ ñ", "Ñ ñ ŋ"))
    expect whole_report("ЖАҢАӨЗЕН", "a.txt")
      == refusal_at("a.txt", "Ñ ñ ŋ", "ŋ isn't an all-caps form of Ñ")
    write_file("b.txt", text_2021.replace("Ş ş", "Ş ş x"))
    expect whole_report("ШУ", "b.txt")
      == refusal_at("b.txt", "Ş ş x", "x isn't an all-caps form of Ş")
  })
}

test "a digraph is refused if the pairs give it a small letter among capitals" with scenarios {
  with_samples(() => {
    write_basic_table("a.txt", letters: basic_letters.replace("C c", "Ch c, Sc sc"))
    expect whole_report("Тараз", "a.txt")
      == refusal_at("a.txt", "Sc sc", "Sc needs its all-caps form, since the pairs give SCh")
  })
}

test "unlisted capitals, a capital's own small letters and other words are allowed" with scenarios {
  with_samples(() => {
    letters = basic_letters.replace("Ñ ñ", "Ñ ñ Ŋ") + ", Sh sh Sh"
    write_basic_table("a.txt", "ш sh, сх s-h, ь none", letters)
    result = whole_report("ЖАҢАӨЗЕН,Жаңаөзен,Асхат,Тоболь,ШУ", "a.txt")
    expect result.exit_code == 0
    expect result.stdout == """
      Comparison
      Table  Converted  Held  Merged  Reversible  Not reversible  Moved  To refile
      a.txt          5     0       0           4               1      0          0

      == a.txt ==

      Index
      No.  Was  Latin      Name      ID  Notes
        1    1  As-hat     Асхат     3   reversible
        2    2  JAŊAÖZEN   ЖАҢАӨЗЕН  1   reversible
        3    3  Jañaözen   Жаңаөзен  2   reversible
        4    4  Tobolnone  Тоболь    4   ambiguous
        5    5  ShU        ШУ        5   reversible

      Collisions: none

      More than one way back
      Latin      Name    ID  Also reads as
      Tobolnone  Тоболь  4   Тоболноне

      Held for review: none

      """
  })
}
