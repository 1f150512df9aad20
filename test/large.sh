#!/bin/sh
# Runs the built program, $PROGRAM, on a register of 160,000 names, and on one name that has more
# than 2^100,000 ways back.
set -eu
samples=$(dirname "$0")/../samples

# Prints how many names were converted, held and merged.
totals() {
  "$PROGRAM" --source "$samples/kazakh.txt" "$1" "$samples/2021.txt" > report
  awk 'NR == 3 { print $(NF - 6), $(NF - 5), $(NF - 4) }' report
}

python3 -X utf8 - > many.csv <<'END'
import itertools
print("name")
for letters in itertools.product("аәбгғдежзийкқлмнңоөя", repeat=4):
    print("".join(letters).capitalize(), "ауылы")
END

# Of the 20^4 names, 19^4 have no я. All but 17^4 of those have и or й, and so merge with another.
test "$(totals many.csv)" = "130321 29679 46800"

python3 -X utf8 -c 'print("name\n" + "ший" * 60000)' > long.csv
test "$(totals long.csv)" = "1 0 0"
grep -q '| and more$' report
