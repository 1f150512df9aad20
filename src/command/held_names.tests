// Names that are held for review.
import server/scenarios
import ../main { section_of, whole_report, with_samples, write_basic_table }

test "a held name is listed with each of its reasons, and isn't in the index" with scenarios {
  with_samples(() => {
    result = whole_report("Aягөз,Тараz,Шу\u{200b},Шу II,", "2021")
    expect section_of(result, "Index") == "Index: none"
    expect section_of(result, "Held") == """
      Held for review
      Name   ID  Reason
      Aягөз  1   lookalike A (U+0041 LATIN CAPITAL LETTER A), perhaps for the Cyrillic А
                 unmapped я (U+044F CYRILLIC SMALL LETTER YA)
      Тараz  2   z (U+007A LATIN SMALL LETTER Z) in a Cyrillic word
      Шу\u{200b}     3   unmapped U+200B ZERO WIDTH SPACE
      Шу II  4   unmapped I (U+0049 LATIN CAPITAL LETTER I)
             5   the name is blank
      """
  })
}

test "the other names are still reported when some are held" with scenarios {
  with_samples(() => {
    write_basic_table("a.txt")
    result = whole_report("\u{41}лматы,Тара\u{7a},Алматы II,,Ес\u{69}ль,Орал", "a.txt")
    expect result.exit_code == 0
    expect result.stdout == """
      Comparison
      Table  Converted  Held  Merged  Reversible  Not reversible  Moved  To refile
      a.txt          1     5       0           1               0      0          0

      == a.txt ==

      Index
      No.  Was  Latin  Name  ID  Notes
        1    1  Oral   Орал  6   reversible

      Collisions: none

      More than one way back: none

      Held for review
      Name       ID  Reason
      Aлматы     1   lookalike A (U+0041 LATIN CAPITAL LETTER A), perhaps for the Cyrillic А
      Тараz      2   z (U+007A LATIN SMALL LETTER Z) in a Cyrillic word
      Алматы II  3   unmapped I (U+0049 LATIN CAPITAL LETTER I)
                 4   the name is blank
      Есiль      5   lookalike i (U+0069 LATIN SMALL LETTER I), perhaps for the Cyrillic і
                     unmapped ь (U+044C CYRILLIC SMALL LETTER SOFT SIGN)

      """
  })
}

test "a letter that Kazakh doesn't have isn't suggested" with scenarios {
  with_samples(() => {
    expect section_of(whole_report("Ақт\u{f6}бе", "2021"), "Held")
      .ends_with("  ö (U+00F6 LATIN SMALL LETTER O WITH DIAERESIS) in a Cyrillic word")
  })
}
