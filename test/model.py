#!/usr/bin/env python3
"""Compares the built program, $PROGRAM, with a brute-force model, on random tables.

The register has every name of up to four characters, so it has every source of a short spelling.
"""
import itertools
import os
import random
import re
import subprocess
import unicodedata
from collections import defaultdict
from pathlib import Path

SOURCE = "-йәш"
NAMES = [
    "".join(letters) for size in range(1, 5) for letters in itertools.product("-йәшЙӘШ", repeat=size)
]
CAPITALS = {"i": "İ", "ı": "I", "s": "S", "h": "H", "sh": "Sh"}
SPELLINGS = ["i", "ı", "s", "h", "sh", "si", "ıh"] * 2 + ["", None]  # "" drops, and None omits.


def convert(name, table):
    latin = ""
    for before, letter, after in zip(" " + name, name, name[1:] + " "):
        small = "-" if letter == "-" else table[letter.lower()]
        if small is None:
            return None
        all_caps = after.isupper() or (before.isupper() and not after.islower())
        raised = 0 if not letter.isupper() else len(small) if all_caps else 1
        latin += "".join(CAPITALS[each] for each in small[:raised]) + small[raised:]
    return latin


def latin_key(latin, order):
    places = {"-": -1, "SH": order.index("sh")}
    for place, small in enumerate(order):
        places[small] = places[CAPITALS[small]] = place
    return [places[letter] for letter in re.findall("sh|Sh|SH|.", latin)]


def write(path, lines):
    Path(path).write_text(unicodedata.normalize("NFD", "\n".join(lines)), encoding="utf-8")


def run(order, table):
    """Returns the rows of the index, the collisions, the ways back and the held names."""
    write("source", ["[signs]", "-", "[letters]", *(f"{c.upper()} {c}" for c in SOURCE[1:])])
    write("register", ["name", *NAMES])
    letters = [f"{CAPITALS[small]} {small}" for small in order]
    rows = [f"{c} {latin or '(dropped)'}" for c, latin in table.items() if latin is not None]
    write("table", ["[letters]", *letters, "[spellings]", *rows])
    command = [os.environ["PROGRAM"], "--source", "source", "register", "table"]
    sections = subprocess.check_output(command, encoding="utf-8").split("\n\n")[2:]
    return [list(read_rows(section.splitlines()[1:])) for section in sections]


def read_rows(lines):
    for line in lines[1:]:
        headings = re.finditer(r"(Latin|Name|ID) +|(Notes)$", lines[0])
        yield {h[0].strip(): line[h.start() : h.end() if h[1] else None].strip() for h in headings}


def check(order, table):
    index, collisions, ways_back, held = run(order, table)
    latin = {name: convert(name, table) for name in NAMES}
    assert [row["Name"] for row in held if row["Name"]] == [n for n in NAMES if latin[n] is None]

    converted = [name for name in NAMES if latin[name] is not None]
    converted.sort(key=lambda name: [SOURCE.index(letter) for letter in name.lower()])
    converted.sort(key=lambda name: latin_key(latin[name], order))
    assert [(row["Name"], row["Latin"]) for row in index] == [(n, latin[n]) for n in converted]

    sources = defaultdict(list)
    for name in converted:
        sources[latin[name]].append(name)
    together = itertools.groupby((row["Name"] for row in collisions), latin.get)
    assert sorted(sorted(names) for _, names in together) == sorted(
        sorted(names) for names in sources.values() if len(names) > 1
    )

    reversible = {row["Name"] for row in index if row["Notes"].startswith("reversible")}
    assert {row["Name"] for row in ways_back} == set(converted) - reversible
    for name in converted:
        is_only_source = len(sources[latin[name]]) == 1
        if name in reversible:
            assert is_only_source, name
        elif len(latin[name]) <= 3 and name.islower():
            assert not is_only_source, name


for seed in range(40):
    chance = random.Random(seed)
    order = chance.sample(list(CAPITALS), len(CAPITALS))
    table = {letter: chance.choice(SPELLINGS) for letter in SOURCE[1:]}
    print(order, table)
    check(order, table)
