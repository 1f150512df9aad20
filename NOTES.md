# Notes

## Open questions
- **Is a "source spelling" any string of the source alphabet, or only a name in the register?** Taken as any string, since whoever converts a name back may not have the register. So under a table that drops a letter, such as ь, no name is reversible: the letter could have stood anywhere. The report counts apart the names for which that is the only doubt.
- **Do tables need rules for groups of letters, such as ия, or for a place in the word?** Taken as no. A table spells one Cyrillic letter at a time, and a row for several is refused.
- **Should a Latin lookalike be corrected?** Taken as no. The name is held, and the report suggests the Cyrillic letter.
- **Are Shu and SHU identical?** Taken as no. Names collide when their Latin spellings match exactly, capitals included.

## Rules that must always hold
1. A name is called reversible only when exactly one source spelling produces it.
2. Distinct names that become identical are always reported together.
3. An unmapped letter holds the name for review. So does a Latin lookalike.
4. Capitalization follows the supplied pairs, including for dotted and dotless letters.
5. An index follows the supplied letter order.
6. No name goes missing: under each table, it's either in the index or held for review.
7. How an accent was typed, as one character or as two, makes no difference.
