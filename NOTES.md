# Notes

## Open questions
- **Should other slips make a region's cell unclear?** Only a blank or a lookalike does. A cell with a tab or a line break between its words, an invisible character such as U+200B, a small first letter or a misspelling is a region of its own. Its place is left out of the extract that it was meant for, with no warning.

## Rules that must always hold
1. A name is called reversible only when exactly one source spelling produces it. Where the table drops nothing, every such name is.
2. Distinct names that become identical are always reported together. A region's report lists each collision of its places whole, wherever the others are, and doesn't mark the outside places.
3. An unmapped letter, which is one that conversion reaches where no row fits, holds the name for review. So does a Latin lookalike.
4. Capitalization follows the supplied pairs, including for dotted and dotless letters.
5. An index follows the supplied letter order.
6. No name goes missing: under each table, it's either in the index or held for review, and only once. In a region's report, that holds for every place of the region.
7. How an accent was typed, as one character or as two, makes no difference, in a name or in a region.
8. Of the rows that fit at the next letter, the one with most letters is used. Among equals, both marks come first, then ^, then $, then neither. The rows' order makes no difference.
9. Every listed way back converts to that very Latin.
10. A place's row in a region's index says just what it says in the whole report.
11. Cells that differ only in the number or kind of spaces between their words are in the same region.
12. Every extract counts every unclear region cell in the register.
13. An accepted all-caps form never has a small letter that its capital lacks.
14. Every number in the Comparison stands under its own heading.

## Other rules
- A source spelling is any string of the source alphabet, in the register or not. So under a table that drops a letter, no name is reversible. The report counts apart the names for which that is the only doubt.
- A lookalike is held, and never corrected. The report suggests the Cyrillic letter, if the source alphabet has one that looks the same.
- A digit that's a sign doesn't hold a name, so 0рал with a zero is 0ral.
- Names collide when their Latin matches exactly, so Shu and SHU differ. Only spaces around them are ignored, and two spaces inside a name differ from one.
- A capital that two letters share is filed under the earlier.
- A capital doesn't pass on from a letter whose own row gives it none. If һ is dropped, or is an apostrophe, Һан is an or 'an.
- A word is a run of source letters, including those that are dropped or unmapped. Any other character ends it, even a lookalike, and is neither small nor a capital.
- Under a row for one letter, marked or not, a capital is all capitals (SH) if a capital follows it, or if one comes before it and no small letter follows. Otherwise it's Sh, even as an initial in Ш. УӘЛИХАНОВ.
- A group fits when it's small, when only its first letter is a capital and no capital is beside it, or when it's all capitals and no small letter is beside it.
- A source letter that has no capital stands unchanged in every form of a group. If ь is listed alone, `ль lj` gives ALJFA for АЛьФА. Where Ль fits both as capitalized and as all capitals, it's Lj, as an initial is Sh. Beside a group, such a letter is part of the word, but is neither small nor a capital.
- Conversion goes on after an unmapped character, and a held name only gets reasons for those that were left unmapped.
- A name only "loses a letter" if a (dropped) row was used for it.
- The way back follows the same rules. If Ш is Sh, then SHU can be ШУ, but SH alone can't be Ш.
- Capitals are part of a source spelling. If Ь and ь both become an apostrophe, a name with either is ambiguous.
- The listed ways back only leave out those for which a (dropped) row is used.
- Ways back are listed by the rows that they use, from the left: in the order of rule 8, and then in the source alphabet's, with small letters before capitals.
- Places that already have the same name aren't a collision, but they're all listed if a different name joins them.
- Names that lose all their letters collide under the label (blank).
- A held name is in neither that table's old index nor its new one, so holding it moves nothing. It's in no collision either.
- Order ignores capitals, unless two letters share one. The space comes first, then the signs as they're listed, and then the letters. Digits are compared one at a time, so 10 is before 2.
- A Latin name is filed as it's read: sh is the letter Sh, if there is one, even where it came from с and х, but sH is two letters.
- Names that tie keep their order from the register in the old index, and from the old index in the new one.
- Where several sets of names to refile are equally small, as when two neighbors swap, one of them is marked.
- A Latin word that stands apart, as in Алматы II, is held as unmapped, and isn't called a lookalike.
- Spaces around a name are ignored, and so are those around its Latin when it's filed. A place with no id is known by its line. An empty line is skipped, even in a register of one column.
- The register's header decides its separator: a comma, a semicolon, a tab or a bar, whichever finds the columns name and id. With only one column, it's a comma. `--region` has no say in that.
- Inside a region, each of Unicode's space characters counts as a space, including the narrow no-break and thin ones. A tab or a line break doesn't.
- A blank `--region` is refused, since no place is in it. A region is printed with its accents joined and any control characters replaced, as a name is.
- An alphabet is refused if it has a capital or a small letter of another script, such as a Latin i in the source alphabet, or a Greek ο in a Latin one.
- An all-caps form is refused if it adds a sign or a small letter to its capital, as the remark in `Ş ş (sh)` would. A letter is small if Unicode or the alphabet's pairs say so, and ǅ counts as having one.
- Rule 13 also holds for a form that follows from the pairs. Beside `Ch c`, the row `Sc sc` would give SCh, so it needs its own form.
- A table is refused if a left side repeats an earlier one, marks included, or isn't one to four small source letters with perhaps ^ before them and $ after, or if it drops a group or a marked letter.
