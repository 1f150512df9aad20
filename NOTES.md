# Notes

## Rules that must always hold
1. A name is called reversible only when exactly one source spelling produces it. Where the table drops nothing, every such name is.
2. Distinct names that become identical are always reported together. A region's report lists each collision of its places whole, wherever the others are, and doesn't mark the outside places.
3. An unmapped letter, which is one that conversion reaches where no row fits, holds the name for review. So does a Latin lookalike.
4. Capitalization follows the supplied pairs, including for dotted and dotless letters.
5. An index follows the supplied letter order.
6. No name goes missing: under each table, it's either in the index or held for review, and only once. In a region's report, that holds for every place of the region.
7. How an accent was typed, as one character or as two, makes no difference, in a name or in a region.
8. Of the rows that fit at the next letter, the one with most letters is used. Among equals, both marks come first, then ^, then $, then neither. The rows' order makes no difference.
9. Every listed way back converts to that very Latin.
10. A place's row in a region's index says just what it says in the whole report.
11. Cells that differ only in the number or kind of spaces between their words are in the same region. Each of Unicode's space characters is a space, including the narrow no-break and thin ones, but a tab or a line break isn't.
12. Every extract counts every unclear region cell in the register.
13. An accepted all-caps form never has a small letter that its capital lacks. Unicode says what's small, and ǅ counts as having a small letter. That includes a form that follows from the pairs: beside `Ch c`, the row `Sc sc` would give SCh, so it needs its own form. A form that a row gives also can't add a sign, as the remark in `Ş ş (sh)` would, or a letter that's small by the alphabet's own pairs.
14. Every number in the Comparison stands under its own heading.

## Other rules

### Reading the files
- The register's header decides its separator: a comma, a semicolon, a tab or a bar, whichever finds the columns name and id. With only one column, it's a comma.
- Spaces around a name are ignored. A place with no id is known by its line. An empty line is skipped, even in a register of one column.
- An alphabet is refused if it has a capital or a small letter of another script, such as a Latin i in the source alphabet, or a Greek ο in a Latin one.
- A table is refused if a left side repeats an earlier one, marks included.

### Converting
- A letter that's dropped or unmapped is still part of its word. A character that isn't a source letter, even a lookalike, ends the word and is neither small nor a capital.
- A capital doesn't pass on from a letter whose own row gives it none. If һ is dropped, or is an apostrophe, Һан is an or 'an.
- A source letter that has no capital stands unchanged in every form of a group. If ь is listed alone, `ль lj` gives ALJFA for АЛьФА. Where Ль fits both as capitalized and as all capitals, it's Lj, as an initial is Sh. Beside a group, such a letter is part of the word, but is neither small nor a capital.

### Held names
- A lookalike is never corrected. The report suggests the Cyrillic letter, if the source alphabet has one that looks the same. A Latin word that stands apart, as in Алматы II, is held as unmapped, and isn't called a lookalike. A digit that's a sign is neither, so 0рал with a zero is 0ral.
- Conversion goes on after an unmapped character, and a held name only gets reasons for those that were left unmapped.
- A held name is in neither that table's old index nor its new one, so holding it moves nothing. It's in no collision either.

### Collisions and ways back
- Names collide when their Latin matches exactly, apart from spaces around it. So Shu and SHU differ, and two spaces inside a name differ from one. Names that lose all their letters collide under the label (blank).
- Places that already have the same name aren't a collision, but they're all listed if a different name joins them.
- Capitals are part of a source spelling, and follow the same rules on the way back. If Ь and ь both become an apostrophe, a name with either is ambiguous. If Ш is Sh, then SHU can be ШУ, but SH alone can't be Ш.
- Ways back are listed by the rows that they use, from the left: in the order of rule 8, and then in the source alphabet's, with small letters before capitals.

### Order
- The space comes first, then the signs as they're listed, and then the letters. Digits are compared one at a time, so 10 is before 2. Capitals are ignored, except that one that two letters share is filed under the earlier.
- A Latin name is filed as it's read, without the spaces around it: sh is the letter Sh, if there is one, even where it came from с and х, but sH is two letters.
- Where several sets of names to refile are equally small, as when two neighbors swap, one of them is marked.

### Regions
- A blank `--region` is refused, since no place is in it. A region is printed with its accents joined and any control characters replaced, as a name is.
