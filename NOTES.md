# Notes

## Open questions
- **Is a "source spelling" any string of the source alphabet, or only a name in the register?** Taken as any string, since whoever converts a name back may not have the register. So under a table that drops a letter, such as ь, no name is reversible: the letter could have stood anywhere. The report counts apart the names for which that is the only doubt.
- **Do tables need rules for groups of letters, such as ия, or for a place in the word?** Taken as no. A table spells one Cyrillic letter at a time, and a row for several is refused.
- **Should a Latin lookalike be corrected?** Taken as no. The name is held, and the report suggests the Cyrillic letter, if the source alphabet has one that looks the same.
- **Are Shu and SHU identical?** Taken as no. Names collide when their Latin spellings match exactly, capitals included. Only spaces around them are ignored, such as the one that's left when the ь of Тобол ь is dropped. Two spaces inside a name still differ from one.
- **Where is a capital filed if two letters share it?** Taken as under the earlier, since a reader can't tell which it is. With `I i` and `I ı`, Inder (Индер) is filed under i, before Ińkár (Іңкәр), and ABAI isn't filed with Abaı. Filing by the letter that was meant would change Moved and To refile.
- **Should a capital pass to the next letter if its own has none?** Taken as no. If һ is dropped, or is an apostrophe, Һан is an or 'an, and not An or 'An. So it doesn't collide with Ан.
- **Is an initial all capitals in a name that is?** Taken as no, since only its neighbors are looked at. Ш. УӘЛИХАНОВ is Sh. ÝÁLIHANOV, and not SH. ÝÁLIHANOV.
- **Should a digit typed for a letter hold the name?** Taken as no, since only Latin lookalikes are asked for. If digits are signs, 0рал with a zero is converted to 0ral.

## Rules that must always hold
1. A name is called reversible only when exactly one source spelling produces it.
2. Distinct names that become identical are always reported together.
3. An unmapped letter holds the name for review. So does a Latin lookalike.
4. Capitalization follows the supplied pairs, including for dotted and dotless letters.
5. An index follows the supplied letter order.
6. No name goes missing: under each table, it's either in the index or held for review, and only once.
7. How an accent was typed, as one character or as two, makes no difference.

## Other rules
- A capital with a spelling of several letters is all capitals (SH) if a capital follows it, or if one comes before it and no small letter follows. Otherwise it's Sh.
- The way back follows the same rule. If Ш is Sh, then SHU can be ШУ, but SH alone can't be Ш.
- Capitals are part of a source spelling. If Ь and ь both become an apostrophe, a name with either is ambiguous.
- The listed ways back leave out the endless ones that add a dropped letter. If there are no others, the row says "the same, with ь added".
- Places that already have the same name aren't a collision, but they're all listed if a different name joins them.
- Names that lose all their letters collide under the label (blank).
- A held name is in neither that table's old index nor its new one, so holding it moves nothing. It's in no collision either.
- Order ignores capitals, unless two letters share one. The space comes first, then the signs as they're listed, and then the letters. Digits are compared one at a time, so 10 is before 2.
- A Latin name is filed as it's read: sh is the letter Sh, if there is one, even where it came from с and х, but sH is two letters.
- Names that tie keep their order from the register in the old index, and from the old index in the new one.
- Where several sets of names to refile are equally small, as when two neighbors swap, one of them is marked.
- A Latin word that stands apart, as in Алматы II, is held as unmapped, and isn't called a lookalike.
- Spaces around a name are ignored, and so are those around its Latin when it's filed. A place with no id is known by its line. An empty line is skipped, even in a register of one column.
- The register's header decides its separator: a comma, a semicolon, a tab or a bar, whichever finds the columns name and id. With only one column, it's a comma.
- An alphabet is refused if it has a capital or a small letter of another script, such as a Latin i in the source alphabet, or a Greek ο in a Latin one.
- An all-caps form is refused if it adds a sign or a small letter to its capital, as the remark in `Ş ş (sh)` would.
