# Alphabet Change Impact Report

This program is for a ministry that has to choose a Latin alphabet for Kazakh, and wants to know what each proposal would do to its register of place names. You give it the register and a spelling table for each proposal. It tells you which names would become identical, which couldn't be converted back to Cyrillic, which would move in the index, and which someone has to look at first.

## Running it

To build it you need Stet, Python 3.11 or later and a C compiler. The program calls Python to normalize accents, and to spot *lookalikes*, which are Latin letters that were typed inside a Cyrillic word. If you move the program, keep `main.foreign` beside it.

This example compares three sample tables, which are illustrations and not official ones. It names the Cyrillic alphabet, then the register, and then the tables.

    stet build
    tmp/main --source samples/kazakh.txt samples/register.csv samples/2017.txt samples/2018.txt samples/2021.txt

The report begins like this:

    Comparison
    Table             Converted  Held  Merged  Reversible  Not reversible  Moved  To refile
    samples/2017.txt         15     3       0           9               6      8          4
    samples/2018.txt         17     1       4           0              17     11          4
    samples/2021.txt         15     3       0           9               6      8          4
    samples/2018.txt drops ъ and ь, so no name is reversible. For 4 names, that is the only doubt.

The program exits with 0 when it has printed a report, whatever that says, with 2 for a mistake in a file or an option, and with 3 if the report couldn't be written. If its reader stops early, as `head` does, it ends quietly with 141.

## Reading the report

Each number in the Comparison counts rows of the register. *Held* names couldn't be converted, and *Merged* names have the same Latin as a different name. *Moved* names have a new position in the index. *To refile* is the fewest that have to be taken out and put back to turn the old index into the new one.

Four lists follow for each table.

1. **Index** has the converted names in the new alphabet's order. *No.* is a name's new position, and *Was* is its position in the old, Cyrillic index. Names that tie keep their order from the register in the old index, and from the old index in the new one.
2. **Collisions** lists together the different names that become identical.
3. **More than one way back** has each name that isn't reversible, with up to five other Cyrillic spellings that give the same Latin. `--ways N` lists up to N.
4. **Held for review** has each name that's blank, or has a lookalike or a character that the table doesn't spell, with the reasons.

The index gives each name a verdict, and marks those that merge or have to be refiled.

| Verdict | Meaning |
|-|-|
| reversible | No other Cyrillic spelling gives this Latin. |
| loses a letter | A (dropped) row was used for one of the name's letters. |
| ambiguous | The Latin letters can be read back in several ways. |
| could hide a letter | They have one reading, but a letter that the table drops could have stood anywhere. |

Any string of the source alphabet counts as a spelling, whether or not it's in the register. So under a table that drops a letter no name is reversible, and the Comparison says for how many names that is the only doubt. The only ways back that aren't listed are those that need a (dropped) row. If a name has no others, its row says "perhaps another spelling with ъ or ь", naming the letters that the table drops.

The Comparison's Table column fits its longest path, however long. In the other lists, a cell that's wider than 48 is printed whole, and pushes the rest of its own row along.

## One region's part

`--region TEXT` prints an extract for a regional office:

    tmp/main --source samples/kazakh.txt --region Жамбыл samples/register.csv samples/2018.txt

It prints this:

    Region: Жамбыл

    Comparison
    Table             Converted  Held  Merged  Reversible  Not reversible  Moved  To refile
    samples/2018.txt          3     0       1           0               3      2          0
    samples/2018.txt drops ъ and ь, so no name is reversible. For 1 name, that is the only doubt.

    == samples/2018.txt ==

    Index
    No.  Was  Latin  Name   ID   Notes
      9    9  Ile    Иле    114  ambiguous, merges
     15   14  Taraz  Тараз  110  could hide a letter
     17   16  Shý    Шу     111  ambiguous

    Collisions
    Latin  Name  ID
    Ile    Иле   114
           Іле   113

    More than one way back
    Latin  Name   ID   Also reads as
    Ile    Иле    114  Илэ | Йле | Йлэ | Іле | Ілэ
    Taraz  Тараз  110  perhaps another spelling with ъ or ь
    Shý    Шу     111  Сху | Сһу

    Held for review: none

The lists and the numbers are narrowed to the region's places, but *No.*, *Was* and the notes are still those of the whole register. The one exception is a collision, which is listed whole if any of its places is in the region, with the outside places unmarked. Here Іле is in another region. So an office sees what its names merge with elsewhere, and Collisions can have more rows than *Merged* counts.

The register needs just one column called `region`. A place is in the region if its cell is that text, apart from spaces around either and how accents were typed. Inside either, a run of spaces counts, and is printed, as one ordinary space. Spaces inside names stay as they are. Capitals count, and a blank cell is in no region. If the column is missing or repeated, or no place is in the region, the program exits with 2.

A cell is *unclear* if it's blank or has a lookalike. It's matched as it stands, so its place may reach no office. If the register has any, every extract says so under its Region line, counting the whole register's rows and giving the first one's ID:

    Places with an unclear region: 2 (the first is 4)

## Writing the files

All the files are UTF-8 text.

**The register** is CSV, with a column called `name`, and perhaps one called `id`. Other columns are ignored, apart from `region` with `--region`.

**The source alphabet** lists its letters in order, each capital before its small letter. Its signs, and the space, are kept as they are by every table. Any other character holds a name for review.

    [signs]
    - . 1 2 3

    [letters]
    И и
    Ш ш
    І і
    Ь ь
    Я я

**A table** lists its Latin letters in the same way, and then spells the small Cyrillic letters, alone or in groups of up to four. Capitals follow from the pairs.

    # A line that starts like this one is a comment.
    [letters]
    A a
    I ı
    İ i
    Sh sh SH
    Y y

    [spellings]
    и i
    ш sh
    і ı
    ь (dropped)
    ия ia
    ^я ya
    ші$ shy

A row with `^` only fits at the start of a word, and one with `$` only at the end. It may have both. A word is a run of source letters, so a space or a sign ends it. Only one unmarked letter can be dropped.

Only `(dropped)` drops a letter. A table is refused if any other spelling has a round bracket, or is just `dropped`. Other signs are allowed, as in `сх s-h`. Any other word is a spelling, so `ь none` turns Тоболь into Tobolnone.

A letter with no capital stands alone on its line. A digraph only needs its all-caps form, such as `SH`, if the other pairs don't give it, and the table is then refused without it. An all-caps form can't have a small letter that its capital lacks, whether or not the alphabet lists that letter. So `Ñ ñ ŋ` is refused, but `Ñ ñ Ŋ` and `Sh sh Sh` are allowed.

### How a name is converted

A name is converted from left to right. Of the rows that fit at the next letter, the one with most letters is used. Among equals, both marks come first, then `^`, then `$`, then neither. The rows' order doesn't matter. If no row fits, the letter is unmapped, and the name is held.

Under a row for one letter, marked or not, Ш is SH if a capital follows it, or if one comes before it and no small letter follows. Otherwise it's Sh, even as an initial in Ш. УӘЛИХАНОВ.

A group fits when it's small (ия gives ia), when only its first letter is a capital and no capital is beside it (Ия gives İa), or when it's all capitals and no small letter is beside it (ИЯ gives İA).

## Limits

- A region cell with a tab, an invisible character, a small first letter or a misspelling is a region of its own, and isn't counted as unclear. Its place is left out of the extract that it was meant for, with no warning.
- In a register that was edited by hand, two bare ditto marks (`"`) are valid CSV for one cell, and hide the rows that it takes in. Under `id,name,remark`, the lines `1,Абай,"` and `2,Шу,"` are one place with a remark of two lines, so Шу is nowhere in the report. A spreadsheet quotes such marks when it saves them, and hides nothing.

## What's proved

Stet's compiler proves these promises for every input. The proofs start once the files have been split into names and words, and end at the cells of the report's rows. They assume that Stet's library, such as its sort, does what it says. The names in brackets are where the claims are, in src/.

- **No name goes missing.** Every row of the register is listed just once, in the index or as held for review. It's held exactly when its name is blank, or conversion reaches a character that isn't a sign and where no row fits. (`impact.assess`, `report.each_place_is_listed_once`)
- **Names are spelled as the table says.** The rows are chosen, and capitals are written, as "How a name is converted" describes. (`Proposal.read`, `Table.convert`, `conversion.best_is_chosen`)
- **An all-caps form adds no small letter.** In a table that's accepted, none has a character that Unicode calls lowercase and that its capital lacks. (`alphabet_file.read_latin`)
- **"Reversible" can be trusted.** No other Cyrillic spelling gives that row's Latin. If the table drops nothing, every name with just one spelling gets that verdict. Each converted name that doesn't get it has a row under "More than one way back". (`index_list.reversible_row_has_one_source`, `one_source_is_reversible`, `ways_back_rows`)
- **The search for ways back is exact.** Each one that it finds converts to that very Latin. Up to its limit, it misses none but those that need a (dropped) row, and it can't crash or run forever. (`Table.ways_back`, `all_ways_are_exact`)
- **Every collision is reported.** Different names with the same Latin are listed together, once, with every place that has it. No other place is listed or marked "merges". (`collisions.find`, `collision_rows`, `Extract`)
- **Both indexes are in order.** Each follows its own alphabet, and every converted name has a place in both. The names that aren't marked "refile" are still in their old order, and no fewer marks would do for the whole register. (`Impact`, `converted_can_be_filed`, `movement.to_refile`)
- **The Comparison's numbers are right.** Each counts exactly the places that its heading describes. (`comparison.totals`)
- **An extract is just its region's part.** It has each of the region's places, with the same row of the index as in the whole report. Other places only appear in collisions with those. (`Extract`, `index_list.row_is_unchanged`, `extract.no_collision_is_parted`)

None of the rules in NOTES.md relies on a check at run time. Stet's usual guards on indexes and arithmetic remain where they aren't proved.

## What's only tested

- Reading the files is only tested. That includes splitting them into names and words, accepting good ones, and refusing bad ones. One such refusal, of a Latin letter in the source alphabet, is why a lookalike is always held.
- So is reading the regions from the register and from `--region`, refusing one that has no column or no place, and counting the unclear cells.
- So is the Python code, and that it makes no difference how an accent was typed.
- Tests show that the ways back that were found are put under "Also reads as", with none repeated or wrongly left out, in an order that doesn't depend on the rows'. They also show that the search is quick.
- The order of the collisions is only tested, as is most of the wording: the reasons for holding a name, the other three verdicts, a collision's label, the note on dropped letters and the Region line.
- So is the code around the proved parts, which passes them each file, assesses the whole register before it's narrowed to a region, lays out the cells under their headings, and prints them.

## Working on it

`stet prove` checks the claims, and `stet test --scripts` runs the tests. NOTES.md has the rules that must always hold, and the finer ones that this page leaves out.

The work goes through these files in src/, and the longer lemmas are in src/proofs/.

| Step | Files |
|-|-|
| Read the register, the alphabet and a table | register, alphabet_file, all_caps, proposal, rule, dropping |
| Convert, file and judge each name | impact, conversion, ways_back, alphabet, letter_split |
| Find the collisions and the names to refile, and narrow it all to a region | extract, collisions, movement |
| Word the report | comparison, report, lists/, hold_reasons, columns |

A module's tests are beside it, and those in src/command/ run the whole command, with a file for each subject. The scripts in test/ run the built program. model.py compares every cell that it prints with a brute-force model, on random tables and for a region too, and model_with_groups.sh does so with groups and marks. large.sh tries 160,000 names, and names of 100,000 letters or more. readme.py runs the examples on this page.
