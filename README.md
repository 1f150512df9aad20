# Alphabet Change Impact Report

Compares proposed Cyrillic-to-Latin tables on a register of Kazakh place names. It finds the names that merge, can't be converted back or move in the index. Python's `unicodedata`, run in a sandbox, normalizes accents and spots Latin lookalikes in Cyrillic words.

## Running it

Building needs Python 3.11 or later and a C compiler. Keep `main.foreign` beside the program.

    stet build
    tmp/main --source samples/kazakh.txt samples/register.csv samples/2017.txt samples/2018.txt samples/2021.txt

The samples are illustrations, and not official tables. The report begins:

    Comparison
    Table             Converted  Held  Merged  Reversible  Not reversible  Moved  To refile
    samples/2017.txt         15     3       0           9               6      8          4
    samples/2018.txt         17     1       4           0              17     11          4
    samples/2021.txt         15     3       0           9               6      8          4
    samples/2018.txt drops ъ and ь, so no name is reversible. For 4 names, that is the only doubt.

Each number counts rows of the register. *Moved* names have a new position in the index. *To refile* is the fewest that have to be taken out and put back to turn the old index into the new one.

For each table there follow its index, its collisions, its spellings with more than one way back, and the names held for review, with the reasons. `--ways N` lists up to N other ways back for a name, in place of 5. The index gives each name a verdict:

| Verdict | Meaning |
|-|-|
| reversible | No other Cyrillic spelling gives this Latin. |
| loses a letter | The table drops one of the name's letters. |
| ambiguous | The Latin letters can be read back in several ways. |
| could hide a letter | They have one reading, but a letter that the table drops could have stood anywhere. |

It exits with 0 when it has printed a report, whatever that says, with 2 for a mistake in a file or an option, and with 3 if the report couldn't be written.

## The files

All are UTF-8. **The register** is CSV, with a column called `name`, and perhaps one called `id`. Other columns are ignored.

**The source alphabet** lists its letters in order, each capital before its small letter. Its signs, and the space, are kept as they are by every table. Any other character holds a name for review.

    [signs]
    - . 1 2 3

    [letters]
    И и
    Ш ш
    І і
    Ь ь

**A table** lists its Latin letters in the same way, and then spells each small Cyrillic letter. Capitals follow from the pairs. A letter with no row is unmapped.

    # A line that starts like this one is a comment.
    [letters]
    I ı
    İ i
    Sh sh SH

    [spellings]
    и i
    ш sh
    і ı
    ь (dropped)

A letter with no capital stands alone on its line. A digraph only needs its all-caps form, such as `SH`, if the other pairs don't give it.

## What's proved

These hold for every table and register, once they've been read:

- If a name is called reversible, no other source spelling converts to its Latin, whether or not it's in the register.
- Any two distinct names with the same Latin are in one collision. Every collision has distinct names in it, and only one Latin spelling.
- A name is held exactly when it's blank or has an unmapped character. Every other name is in the index.
- The index is in the order of its sort keys. Making those keys from the supplied alphabet is only tested.

## What's only tested

Reading the files, the Python code, capitalization, the old index's order, which names move, the listed ways back, that a name with only one reading is called reversible, and printing the report. test/model.py compares the built program with a brute-force model on random tables, and test/large.sh runs it on 160,000 names.

That a converted name can be filed by its alphabet's letters is checked at run time.
