// Names that become identical.
import server/scenarios
import ../main { section_of, whole_report, with_samples, write_basic_table }

test "names that merge are printed together, and marked in the index" with scenarios {
  with_samples(() => {
    result = whole_report("Іле,Ашат,Орал,Асхат,Иле,Іле", "2018")
    expect section_of(result, "Collisions") == """
      Collisions
      Latin  Name   ID
      Ashat  Асхат  4
             Ашат   2
      Ile    Иле    5
             Іле    1
             Іле    6
      """
    expect section_of(result, "Index").count("ambiguous, merges") == 5
  })
}

test "places that already share a name don't merge" with scenarios {
  with_samples(() => {
    write_basic_table("a.txt", "й i")
    result = whole_report("Абай,Абай,Ақтөбе", "a.txt")
    expect result.exit_code == 0
    expect result.stdout == """
      Comparison
      Table  Converted  Held  Merged  Reversible  Not reversible  Moved  To refile
      a.txt          3     0       0           3               0      0          0

      == a.txt ==

      Index
      No.  Was  Latin   Name    ID  Notes
        1    1  Abai    Абай    1   reversible
        2    2  Abai    Абай    2   reversible
        3    3  Aqtöbe  Ақтөбе  3   reversible

      Collisions: none

      More than one way back: none

      Held for review: none

      """
  })
}

test "one name with its accent typed in two ways isn't a collision" with scenarios {
  with_samples(() => {
    expect section_of(whole_report("Абай,Абаи\u{306}", "2021"), "Collisions") == "Collisions: none"
  })
}
