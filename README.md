# Alphabet Change Impact Report

Compares proposed Cyrillic-to-Latin tables on a register of Kazakh place names. It finds the names that merge, can't be converted back or move in the index. Python's `unicodedata`, run in a sandbox, normalizes accents and spots Latin lookalikes in Cyrillic words.

## Running it

Building needs Python 3.11 or later and a C compiler. Keep `main.foreign` beside the program.

    stet build
    tmp/main --source samples/kazakh.txt samples/register.csv samples/2017.txt samples/2018.txt samples/2021.txt

The samples are illustrations, and not official tables. The report begins:

    Comparison
    Table             Converted  Held  Merged  Reversible  Not reversible  Moved  To refile
    samples/2017.txt         15     3       0           9               6      8          4
    samples/2018.txt         17     1       4           0              17     11          4
    samples/2021.txt         15     3       0           9               6      8          4
    samples/2018.txt drops ъ and ь, so no name is reversible. For 4 names, that is the only doubt.

Each number counts rows of the register. *Moved* names have a new position in the index. *To refile* is the fewest that have to be taken out and put back to turn the old index into the new one.

For each table there follow its index, its collisions, its spellings with more than one way back, and the names held for review, with the reasons. `--ways N` lists up to N other ways back for a name, in place of 5. The index gives each name a verdict:

| Verdict | Meaning |
|-|-|
| reversible | No other Cyrillic spelling gives this Latin. |
| loses a letter | A (dropped) row was used for one of the name's letters. |
| ambiguous | The Latin letters can be read back in several ways. |
| could hide a letter | They have one reading, but a letter that the table drops could have stood anywhere. |

Any string of the source alphabet counts as a spelling, whether or not it's in the register. So under a table that drops a letter no name is reversible, and the Comparison says for how many names that is the only doubt.

Ways back that need a (dropped) row aren't listed. If a name has no others, its row says "perhaps another spelling with ъ or ь", naming the letters that the table drops.

The Comparison's Table column fits its longest path, however long. In the other lists, a cell that's wider than 48 is printed whole, and pushes the rest of its own row along.

It exits with 0 when it has printed a report, whatever that says, with 2 for a mistake in a file or an option, and with 3 if the report couldn't be written. If its reader stops early, as `head` does, it ends quietly with 141.

## One region's part

`--region TEXT` prints an extract for a regional office, under the line `Region: TEXT`. The register then needs just one column called `region`. A place is in the region if its cell is that text, apart from spaces around either and how accents were typed. Inside either, a run of ordinary or no-break spaces counts, and is printed, as one ordinary space. Spaces inside names stay as they are. Capitals count, and a blank cell is in no region. If the column is missing or repeated, or no place is in the region, it exits with 2.

A cell is *unclear* if it's blank or has a lookalike, which as in a name is a Latin letter in a Cyrillic word. It's matched as it stands, so its place may reach no office. If the register has any, every extract says so under its Region line, counting the whole register's rows and giving the first one's ID:

    Places with an unclear region: 2 (the first is 4)

The lists and the numbers are narrowed to the region's places. *No.*, *Was* and the notes are still those of the whole register.

The one exception is a collision, which is listed whole if any of its places is in the region, with the outside places unmarked. So an office sees what its names merge with elsewhere, and Collisions can have more rows than *Merged* counts.

## The files

All are UTF-8. **The register** is CSV, with a column called `name`, and perhaps one called `id`. Other columns are ignored, apart from `region` with `--region`.

**The source alphabet** lists its letters in order, each capital before its small letter. Its signs, and the space, are kept as they are by every table. Any other character holds a name for review.

    [signs]
    - . 1 2 3

    [letters]
    И и
    Ш ш
    І і
    Ь ь
    Я я

**A table** lists its Latin letters in the same way, and then spells the small Cyrillic letters, alone or in groups of up to four. Capitals follow from the pairs.

    # A line that starts like this one is a comment.
    [letters]
    A a
    I ı
    İ i
    Sh sh SH
    Y y

    [spellings]
    и i
    ш sh
    і ı
    ь (dropped)
    ия ia
    ^я ya
    ші$ shy

A row with `^` only fits at the start of a word, and one with `$` only at the end. It may have both. A word is a run of source letters, so a space or a sign ends it. Only one unmarked letter can be dropped.

Only `(dropped)` drops a letter. A table is refused if any other spelling has a round bracket, or is just `dropped`. Other signs are allowed, as in `сх s-h`. Any other word is a spelling, so `ь none` turns Тоболь into Tobolnone.

A name is converted from left to right. Of the rows that fit at the next letter, the one with most letters is used. Among equals, both marks come first, then `^`, then `$`, then neither. The rows' order doesn't matter. If no row fits, the letter is unmapped, and the name is held.

Under a row for one letter, marked or not, Ш is SH if a capital follows it, or if one comes before it and no small letter follows. Otherwise it's Sh, even as an initial in Ш. УӘЛИХАНОВ.

A group fits when it's small (ия gives ia), when only its first letter is a capital and no capital is beside it (Ия gives İa), or when it's all capitals and no small letter is beside it (ИЯ gives İA).

A letter with no capital stands alone on its line. A digraph only needs its all-caps form, such as `SH`, if the other pairs don't give it, and the table is then refused without it. A form can't have a small letter that its capital lacks, whether or not the alphabet lists that letter. So `Ñ ñ ŋ` is refused, but `Ñ ñ Ŋ` and `Sh sh Sh` are allowed.

## Limits

- A region cell with a tab, an invisible character, a small first letter or a misspelling is a region of its own, and isn't counted as unclear. Its place is left out of the extract that it was meant for, with no warning.
- In a register that was edited by hand, two bare ditto marks (`"`) are valid CSV for one cell, and hide the rows that it takes in. Under `id,name,remark`, the lines `1,Абай,"` and `2,Шу,"` are one place with a remark of two lines, so Шу is nowhere in the report. A spreadsheet quotes such marks when it saves them, and hides nothing.

## What's proved

The proofs start once the files have been read and accepted, and end at the cells of the report's rows. They assume that Stet's library, such as its sort, does what it says. The points below describe the whole report, and the last says what `--region` keeps of it.

- **Reversible.** If a row of the index says "reversible", no other source spelling converts to that row's Latin, whether or not it's in the register. Where the table drops nothing, every name with just one source spelling is called reversible. Every other converted name has one row under "More than one way back".
- **Ways back.** Each way back that's found converts to exactly the Latin that it was found for, capitals included. The search finds every such spelling that uses no (dropped) row, once each, until it has as many as it was asked for. It can't run forever, and neither it nor listing what it finds can panic. Spellings that use a (dropped) row aren't searched for.
- **Collisions.** Distinct names with the same Latin, apart from spaces around it, are in consecutive rows under one label, with every place that has that Latin. No group or place is listed twice, and nothing else is listed. Just those places are marked "merges".
- **Held names.** A name is held exactly when it's blank or conversion reaches a character where no row fits, and is then listed once under "Held for review". Every other row of the register is in the index once, with its own id and Latin.
- **The table.** Each alphabet has its file's letters and pairs, in the file's order. Signs are kept as they are. Each row is applied in its small, capitalized and all-caps forms, with its `^` and `$`, and there are no other spellings.
- **Which row.** Wherever a row fits, one is used, and it's one with the most letters. Among equals, both marks come first, then `^`, then `$`, then neither. That holds for any order of the rows.
- **Capitals.** A small letter is spelled as its row says, and its capital by the supplied pairs. Ш is SH if a capital follows it, or if one comes before it and no small letter follows. Otherwise it's Sh. A group only fits in the three ways that are given under "The files".
- **All-caps forms.** In a table that's accepted, no letter's all-caps form has a character that Unicode calls lowercase and that its capital lacks. That holds whether the form was given or follows from the pairs. That good forms are accepted is only tested.
- **Order.** The old index follows the source alphabet, and the new one the table's. A name is filed by its own letters, apart from spaces around it, taking the longest that fits. Names that tie keep their order from the register in the old index, and from the old index in the new one. *No.* and *Was* are a name's positions in the two.
- **Filing.** Every converted name can be filed in both indexes, so none can stop the report by having no place in the order.
- **Refiling.** The names that aren't marked "refile" are still in their old order, and no fewer marks would do. An extract shows these same marks, though an index of just its places might need fewer.
- **Totals.** The Comparison's seven numbers count exactly the places that are converted, held, merged, reversible, not reversible, moved and marked "refile".
- **A region.** Under each table, every place of the region is in the index or held for review, just once, and no other place is. Its row in the index is the one that it has in the whole report. "More than one way back" and the seven numbers have just the region's places, and these lists keep their order. A collision is listed, whole, exactly when it has one of the region's places. All of this relies on the whole register being assessed before it's narrowed, which is only tested.

## What's only tested

- Splitting the files into names and words, accepting good files, and refusing bad ones. That includes refusing a letter that's listed twice, a left side that's repeated or malformed, a dropped group or marked letter, a mistyped `(dropped)`, an all-caps form that's missing or has some other mistake, and a Latin letter in the source alphabet, which is why a lookalike is always held.
- Reading the regions from the register and from `--region`, without the spaces around them and with one between their words, refusing a region that has no column or no place, the line that names it, and finding and counting the unclear cells.
- The Python code, and that it makes no difference how an accent was typed.
- Putting the ways back under "Also reads as", with none repeated or wrongly left out, and in an order that doesn't depend on the rows'.
- That the search for ways back is quick.
- The order in which the collisions are listed.
- The reasons for holding a name, the words of the other three verdicts and of a collision's label, and the note on dropped letters.
- Passing each file to the proved code, laying out the cells under their headings, and printing them.

test/model.py compares every cell that the built program prints with a brute-force model, on up to three random tables at a time, and test/model_with_groups.sh does so with groups and marks. Both also compare a region's report with the whole one. test/large.sh runs the program on 160,000 names, with and without a region, and on names of 100,000 letters or more.

None of the rules in NOTES.md relies on a check at run time. Stet's usual guards on indexes and arithmetic remain where they aren't proved.
