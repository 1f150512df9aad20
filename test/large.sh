#!/bin/sh
# Runs the built program, $PROGRAM, on a register of 160,000 names, and on names that have
# 2^100,000 readings or more.
set -eu
samples=$(dirname "$0")/../samples
table_2021=$samples/2021.txt

# Takes a register, a table and any options. Saves the report in the file report, and prints how
# many names were converted, held and merged.
totals() {
  "$PROGRAM" --source "$samples/kazakh.txt" "$@" > report || return
  # They're the first of the seven numbers that end the row under the Comparison's headings.
  awk '/^Table / { getline; print $(NF - 6), $(NF - 5), $(NF - 4); exit }' report
}

line_under_region() { sed -n '/^Region: /{n;p;}' report; }

python3 -X utf8 - > many.csv <<'END'
import itertools
print("name")
for letters in itertools.product("аәбгғдежзийкқлмнңоөя", repeat=4):
    print("".join(letters).capitalize(), "ауылы")
END

# Of the 20^4 names, 19^4 have no я. All but 17^4 of those have и or й, and so merge with another.
test "$(totals many.csv "$table_2021")" = "130321 29679 46800"

# The same names, in a region for each first letter. Of the 19^3 in И that have no я, each merges
# with one in Й, so its collisions are listed with as many places again.
python3 -X utf8 - > regions.csv <<'END'
print("name,region")
for name in open("many.csv").read().splitlines()[1:]:
    print(f"{name},{name[0]}")
END
test "$(totals regions.csv "$table_2021" --region И)" = "6859 1141 6859"
test "$(line_under_region)" = ""
test "$(sed -n '/^Collisions/,/^More/p' report | grep -c ауылы)" = 13718

# Again with untidy cells. The 8,000 in Ә are blank, and those in Б have a Latin o. The first of
# them follows the headings and the 8,000 in А.
python3 -X utf8 - > untidy.csv <<'END'
print("name,region")
for at, name in enumerate(open("many.csv").read().splitlines()[1:]):
    spaces = [" ", "  ", "\u00a0"][at % 3]
    cell = {"Ә": "", "Б": "Б \u006fблысы"}.get(name[0], f"{name[0]}{spaces}облысы")
    print(f"{name},{cell}")
END
test "$(totals untidy.csv "$table_2021" --region "И облысы")" = "6859 1141 6859"
test "$(line_under_region)" = "Places with an unclear region: 16000 (the first is line 8002)"

python3 -X utf8 -c 'print("name\n" + "ший" * 60000)' > long.csv
test "$(totals long.csv "$table_2021")" = "1 0 0"
grep -q '| and more$' report

# With groups and marks, on the same register. я now has a row, so no name is held.
{ cat "$table_2021"; printf '%s\n' 'я ya' 'ия iıa' '^е ye' 'ий$ y' 'йа ua' 'йайа f'; } > groups.txt
test "$(totals many.csv groups.txt | cut -d ' ' -f 1,2)" = "160000 0"
test "$(totals long.csv groups.txt)" = "1 0 0"
grep -q '| and more$' report

# Each i could be и or й, but йа has its own row, so just one of 2^100,000 readings is a way back.
python3 -X utf8 -c 'print("name\nТ" + "иа" * 100000)' > one_way.csv
test "$(totals one_way.csv groups.txt)" = "1 0 0"
grep -q '  reversible$' report

# Ba is В. Reading its B as Б leads to 20^100,000 guesses, which all leave one a over at the end.
python3 -X utf8 - > dead_ends.txt <<'END'
letters = "әгғдежзийкқлмнңоөпрс"
print("[letters]\nA a\nB b\n[spellings]\nб b\nв ba")
for letter in letters:
    print(f"{letter} aa\n{letter * 3}т bbb")
END
python3 -X utf8 -c 'print("name\nВ" + "г" * 100000)' > dead_ends.csv
test "$(totals dead_ends.csv dead_ends.txt)" = "1 0 0"
grep -q '| and more$' report
