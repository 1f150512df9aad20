# Reviews

## 2027-01-08, after `--region` (e3e11f0)

**No bug found.** These were tried on the built program:
- Registers with a byte order mark, CRLF or bare CR, semicolons and tabs, stray and unclosed quotes, line breaks in cells, blank and repeated rows, bad UTF-8, and a last row cut short. Tables that were cut short, joined together or given twice. Links, pipes, a folder, the report as the register, and a full or closed output.
- Regions that were blank, padded, repeated, like an option or not UTF-8, and collisions across a border. On 120,000 names, an extract's index and ways back matched the whole report's, row for row.
- Lookalikes beside signs, accents and invisible characters. Capitals beside digraphs, groups, marks, and dropped or caseless letters. test/model.py passed on 240 new seeds, half of them with groups.
- 120,000 names: 18 s under three tables, 3 s for one region, and 28 s under one table of 3,000 groups. The slowest was 54 s, for three tables with every name held for about eleven reasons. A name of 6 million letters took 9 s.

### For the owner to decide
Each follows README.md or NOTES.md, but could mislead a reader of the report.

1. **An extract doesn't say which places in a collision are the office's own.** This is the open question in NOTES.md. Take the rows `1,Иле,А`, `2,Йле,Б`, `3,Иле,Б` and `4,Иле,В` under `id,name,region`, with samples/2021.txt and `--region А`. Merged is 1, and Collisions lists all four alike. The ticket asks for lists of just the region's places, and the spec for merged names to be reported together.
2. **A place can drop out of its region's extract without a warning.** With `--region "Шығыс Қазақстан"`, a row is left out if its cell has two spaces or a no-break space between the words, or a Latin c in Шығыc. So is one whose cell is blank. That's the ticket's rule, but such a place reaches no office, whereas a Latin c in its name would hold it for review.
3. **"The same, with ъ or ь added" can be untrue if a row spells a whole word.** Add the letters `C c` and `W w` and the row `^шу$ chw` to samples/2018.txt. Шу becomes Chw, "could hide a letter", and is given those words under "Also reads as". But ьШу, Шьу and Шуь all become Shý, since the added letter stops the row from fitting. Only a separate word, as in `Шу ь`, merges with it. It's settled that such a table has no reversible name, so only the wording is in question.
4. **An office can be told to refile a name that's in order among its own.** With `1,Шу,А` and `2,Тараз,Б` under samples/2021.txt, А has one place and a *To refile* of 1, and Б has 0. The marks are the whole register's, as the ticket asks, and marking Тараз would have done as well. So the number isn't the work on an office's own index.
5. **Ditto marks can hide a row.** Under `id,name,remark`, the lines `1,Абай,"` and `2,Шу,"` are valid CSV for one place with a remark of two lines. Шу is in neither the index nor the held list, and the exit code is 0. A spreadsheet would quote the marks, so this takes a file that was edited by hand.

## 2027-01-08, a second look (2e5e8af)

**One bug found,** in reading a table. These were tried on the built program:
- Alphabets and tables with a byte order mark, CRLF, tabs, no-break spaces or separate accents, third words after a pair, and misspellings of `(dropped)`. Each of 2,000 randomly damaged sets of files gave a report or a clean refusal.
- 150 random tables with what test/model.py leaves out: a source letter with no capital, given all-caps forms, a sign that's also a Latin letter, and accents that have no joined form. On every name of up to four characters, the merges, "reversible" and the ways back agreed with the index, and shuffling the rows changed nothing.
- Line numbers after blank lines and cells of several lines, joined registers, files in the wrong order, and control characters in names. An empty environment, other locales, a stray `unicodedata.py`, closed input, and twelve runs at once all gave the same report.
- A million names took 21 s and 930 MB. 120,000 names took 4 s at most when sorted, reversed or all in one collision, 16 s with 67 characters in common, and 22 s under twelve tables. An ignored column of map outlines, with a cell of 24 MB, did no harm.

### Bug
1. **A small letter is accepted as an all-caps form, if the alphabet doesn't list it.**
   - **Input:** In samples/2021.txt, change the line `Ñ ñ` to `Ñ ñ ŋ`, as someone might to note a variant. The register is `name` and then `ЖАҢАӨЗЕН`, and the source is samples/kazakh.txt.
   - **Right answer:** Exit with 2, naming line 21. NOTES.md says that an all-caps form is refused if it adds a small letter to its capital, and `Ñ ñ ng` is refused so.
   - **What it did:** It exited with 0, and printed `JAŋAÖZEN`, "reversible". Without the third word, it's JAÑAÖZEN. Likewise `Ş ş ʃ` turns ШУ into `ʃU`, and `Ş ş x` turns it into `xU`. Names that aren't in capitals are unchanged, so it's easy to miss.

### For the owner to decide
These follow on from the five above. None breaks a rule in README.md or NOTES.md.

6. **A mistyped `(dropped)` is taken as a spelling, and flatters the table.** In samples/2018.txt, write both as `dropped` or `(droped)`. The brackets are signs and the rest are letters, so the table is accepted. On samples/register.csv, *Reversible* goes from 0 to 4 and the note on dropped letters goes, with no warning. Only a name with ъ or ь would show it, as Альфа does in `Al(droped)fa`.
7. **A long path puts the Comparison's numbers under the wrong headings.** Compare `2017.txt` with `ministry/alphabet-commission/proposals/february-2018.txt`. A cell of more than 48 characters pushes its row along, so the second table's *Converted* stands under *Moved*. The numbers are right, and in order. Neither README.md nor NOTES.md mentions the limit.
8. **A way back that needs a dropped letter isn't shown, even if it's a different name.** Add `сх s-h` and `сһ s-h` to samples/2018.txt, to keep those pairs apart from ш. Ашат is then given only "the same, with ъ or ь added", and counts among the names for which that's the only doubt. But Асьхат is Ashat too, so the reader isn't told that the new rows leave a hole. If both are in the register, their collision is reported.
9. **Names that differ only in their capitals once converted aren't a collision.** Under samples/2021.txt, Иле and ЙЛЕ become İle and İLE, and *Merged* is 0, whereas Иле and Йле merge. So a register that mixes the two styles understates how many names would look alike on a sign.
10. **A shared capital files a name under the other letter.** In samples/2018.txt, i and ı share I, so Индер is filed under i though и is ı. Іле, Индер, Іңкәр and Ирғыз are interleaved, in that order, and that shows in *Moved* and *To refile*. It's what a reader of the Latin would do, but an office that files by the small letters would get other numbers.
