# Reviews

## 2027-01-08, after `--region` (e3e11f0)

**No bug found.** These were tried on the built program:
- Registers with a byte order mark, CRLF or bare CR, semicolons and tabs, stray and unclosed quotes, line breaks in cells, blank and repeated rows, bad UTF-8, and a last row cut short. Tables that were cut short, joined together or given twice. Links, pipes, a folder, the report as the register, and a full or closed output.
- Regions that were blank, padded, repeated, like an option or not UTF-8, and collisions across a border. On 120,000 names, an extract's index and ways back matched the whole report's, row for row.
- Lookalikes beside signs, accents and invisible characters. Capitals beside digraphs, groups, marks, and dropped or caseless letters. test/model.py passed on 240 new seeds, half of them with groups.
- 120,000 names: 18 s under three tables, 3 s for one region, and 28 s under one table of 3,000 groups. The slowest was 54 s, for three tables with every name held for about eleven reasons. A name of 6 million letters took 9 s.

### For the owner to decide
Each follows README.md or NOTES.md, but could mislead a reader of the report.

1. **An extract doesn't say which places in a collision are the office's own.** This is the open question in NOTES.md. Take the rows `1,Иле,А`, `2,Йле,Б`, `3,Иле,Б` and `4,Иле,В` under `id,name,region`, with samples/2021.txt and `--region А`. Merged is 1, and Collisions lists all four alike. The ticket asks for lists of just the region's places, and the spec for merged names to be reported together.
2. **A place can drop out of its region's extract without a warning.** With `--region "Шығыс Қазақстан"`, a row is left out if its cell has two spaces or a no-break space between the words, or a Latin c in Шығыc. So is one whose cell is blank. That's the ticket's rule, but such a place reaches no office, whereas a Latin c in its name would hold it for review.
3. **"The same, with ъ or ь added" can be untrue if a row spells a whole word.** Add the letters `C c` and `W w` and the row `^шу$ chw` to samples/2018.txt. Шу becomes Chw, "could hide a letter", and is given those words under "Also reads as". But ьШу, Шьу and Шуь all become Shý, since the added letter stops the row from fitting. Only a separate word, as in `Шу ь`, merges with it. It's settled that such a table has no reversible name, so only the wording is in question.
4. **An office can be told to refile a name that's in order among its own.** With `1,Шу,А` and `2,Тараз,Б` under samples/2021.txt, А has one place and a *To refile* of 1, and Б has 0. The marks are the whole register's, as the ticket asks, and marking Тараз would have done as well. So the number isn't the work on an office's own index.
5. **Ditto marks can hide a row.** Under `id,name,remark`, the lines `1,Абай,"` and `2,Шу,"` are valid CSV for one place with a remark of two lines. Шу is in neither the index nor the held list, and the exit code is 0. A spreadsheet would quote the marks, so this takes a file that was edited by hand.
