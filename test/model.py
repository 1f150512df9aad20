#!/usr/bin/env python3
"""Compares every cell that the built program, $PROGRAM, prints with a brute-force model.

Each run has a random source order and up to three random tables. The register has every name of up
to four characters, so it has every source of a short spelling. It's shuffled, and also has repeated
names, names with spaces and names with mistakes.
"""
import bisect
import functools
import itertools
import os
import random
import re
import subprocess
import unicodedata
from collections import defaultdict, namedtuple
from pathlib import Path

LETTERS = "йәш"
CHARACTERS = "-йәшЙӘШ"
SHORT_NAMES = [
    "".join(name) for size in range(1, 5) for name in itertools.product(CHARACTERS, repeat=size)
]
LOOKALIKES = {"ə": "ә", "z": None}
MISTAKES = [*LOOKALIKES, "я", "/"]
SPELLINGS = ["i", "ı", "s", "h", "sh", "si", "ıh"] * 2 + ["'", "'i"]
SPELLINGS += ["", None]  # "" drops a letter, and None gives it no row.

Place = namedtuple("Place", "id name")


class Table:
    def __init__(self, title, chance):
        self.title = title
        self.capitals = {"i": chance.choice("İİI"), "ı": "I", "s": "S", "h": "H", "'": "'"}
        if chance.random() < 0.8:
            self.capitals["sh"] = "Sh"
        self.order = chance.sample(list(self.capitals), len(self.capitals))
        drawn = {letter: chance.choice(SPELLINGS) for letter in LETTERS}
        self.rows = {letter: latin for letter, latin in drawn.items() if latin is not None}
        self.spellings = {" ": " ", "-": "-", **self.rows}

    def lines(self):
        letters = [c if c == "'" else f"{self.capitals[c]} {c}" for c in self.order]
        rows = [f"{letter} {latin or '(dropped)'}" for letter, latin in self.rows.items()]
        return ["[letters]", *letters, "[spellings]", *rows]

    def maps(self, character):
        return character.lower() in self.spellings

    @functools.cache
    def spell(self, character, all_caps):
        small = self.spellings[character.lower()]
        if not character.isupper():
            return small
        return re.sub("[^']", lambda c: self.capitals[c[0]], small, count=0 if all_caps else 1)

    def convert(self, name):
        return "".join(
            self.spell(character, after.isupper() or (before.isupper() and not after.islower()))
            for before, character, after in zip(" " + name, name, name[1:] + " ")
        )

    def key(self, latin):
        places = {" ": -2, "-": -1}
        for place, small in enumerate(self.order):
            for form in [small, self.capitals[small], "SH" if small == "sh" else small]:
                places.setdefault(form, place)
        return [places[c] for c in re.findall("sh|Sh|SH|." if "sh" in places else ".", latin)]

    @functools.cache
    def ways_back(self, latin):
        return {name for name in self.candidates(latin) if self.convert(name) == latin}

    @functools.cache
    def candidates(self, latin):
        """Tries each capital in both of its forms, wherever it stands."""
        if not latin:
            return {""}
        return {
            character + rest
            for character in filter(self.maps, " " + CHARACTERS)
            for form in {self.spell(character, False), self.spell(character, True)}
            if form and latin.startswith(form)
            for rest in self.candidates(latin[len(form) :])
        }

    def verdict(self, name):
        if any(self.spellings[character] == "" for character in name.lower()):
            return "loses a letter"
        if self.ways_back(self.convert(name)) != {name}:
            return "ambiguous"
        return "could hide a letter" if "" in self.rows.values() else "reversible"

    def reasons_to_hold(self, name):
        if not name:
            return ["the name is blank"]
        return [reason(c, name) for c in dict.fromkeys(name) if not self.maps(c)]


def reason(character, name):
    described = f"{character} (U+{ord(character):04X} {unicodedata.name(character)})"
    words = [word for word in re.split("[- /]", name) if re.search("[йәшЙӘШя]", word)]
    if character not in LOOKALIKES or character not in "".join(words):
        return f"unmapped {described}"
    if LOOKALIKES[character]:
        return f"lookalike {described}, perhaps for the Cyrillic {LOOKALIKES[character]}"
    return f"{described} in a Cyrillic word"


def read_rows(section, title, headings):
    """Cuts each line into cells where the headings start. Numbers are wider than theirs."""
    if section == f"{title}: none":
        return []
    first, header, *lines = section.split("\n")
    assert first == title and re.split("  +", header.strip()) == headings and lines, section[:200]
    starts = [header.index(heading) for heading in headings if heading not in ["No.", "Was"]]
    spans = list(zip(starts, starts[1:] + [None]))
    return [line[: starts[0]].split() + [line[a:b].rstrip() for a, b in spans] for line in lines]


def assert_rows(printed, expected):
    for row, expected_row in itertools.zip_longest(printed, expected):
        assert row and expected_row, (row, expected_row)
        assert row == [str(cell).rstrip() for cell in expected_row], (row, expected_row)


def longest_rise(numbers):
    ends = []
    for number in numbers:
        at = bisect.bisect(ends, number)
        ends[at : at + 1] = [number]
    return len(ends)


class Findings:
    """What the report has to say about one table."""

    def __init__(self, places, source, table):
        self.table = table
        self.dropped = [letter for letter in source if table.rows.get(letter) == ""]
        self.held = [place for place in places if table.reasons_to_hold(place.name)]
        old = [place for place in places if not table.reasons_to_hold(place.name)]
        old.sort(key=lambda place: [f" -{source}".index(c) for c in place.name.lower()])
        self.was = {place: number for number, place in enumerate(old, 1)}
        self.latin = {place: table.convert(place.name) for place in old}
        self.verdicts = {place: table.verdict(place.name) for place in old}
        self.index = sorted(old, key=lambda place: table.key(self.latin[place].strip()))
        self.to_refile = len(old) - longest_rise(self.was[place] for place in self.index)

        groups = defaultdict(list)
        for place in old:
            groups[self.latin[place].strip()].append(place)
        self.collisions = {
            latin: group for latin, group in groups.items() if len({p.name for p in group}) > 1
        }
        self.merged = {place for group in self.collisions.values() for place in group}

    def count(self, verdict):
        return list(self.verdicts.values()).count(verdict)

    def totals(self):
        return [
            self.table.title,
            len(self.index),
            len(self.held),
            len(self.merged),
            self.count("reversible"),
            len(self.index) - self.count("reversible"),
            sum(number != self.was[place] for number, place in enumerate(self.index, 1)),
            self.to_refile,
        ]

    def note_on_dropped(self):
        doubted = self.count("could hide a letter")
        return (
            f"{self.table.title} drops {' and '.join(self.dropped)}, so no name is reversible. "
            f"For {doubted:,} name{'' if doubted == 1 else 's'}, that is the only doubt."
        )

    def check_index(self, section):
        rows = read_rows(section, "Index", ["No.", "Was", "Latin", "Name", "ID", "Notes"])

        # Any smallest set of names to refile will do.
        staying = [int(row[1]) for row in rows if not row[5].endswith(", refile")]
        assert staying == sorted(staying) and len(rows) - len(staying) == self.to_refile

        expected = []
        for number, place in enumerate(self.index, 1):
            notes = self.verdicts[place] + (", merges" if place in self.merged else "")
            was = self.was[place]
            expected.append([number, was, self.latin[place], place.name, place.id, notes])
        assert_rows([row[:5] + [row[5].removesuffix(", refile")] for row in rows], expected)

    def check_collisions(self, section):
        expected = [
            ["" if at else latin or "(blank)", place.name, place.id]
            for latin, group in self.collisions.items()
            for at, place in enumerate(group)
        ]
        assert_rows(read_rows(section, "Collisions", ["Latin", "Name", "ID"]), expected)

    def check_ways_back(self, section, max_ways):
        headings = ["Latin", "Name", "ID", "Also reads as"]
        rows = read_rows(section, "More than one way back", headings)
        doubted = [place for place in self.index if self.verdicts[place] != "reversible"]
        assert_rows([row[:3] for row in rows], [[self.latin[p], p.name, p.id] for p in doubted])
        for row, place in zip(rows, doubted):
            ways = self.table.ways_back(self.latin[place]) - {place.name}
            others = {way.rstrip() for way in ways} - {""}
            if not others:
                assert row[3] == f"the same, with {' or '.join(self.dropped)} added", row
                continue
            listed = [way.rstrip() for way in row[3].split(" | ")]
            if len(others) > max_ways:
                assert listed.pop() == "and more", row
            assert len(others & set(listed)) == len(listed) == min(len(others), max_ways), row

    def check_held(self, section):
        expected = [
            ["", "", why] if at else [place.name, place.id, why]
            for place in self.held
            for at, why in enumerate(self.table.reasons_to_hold(place.name))
        ]
        assert_rows(read_rows(section, "Held for review", ["Name", "ID", "Reason"]), expected)

    def check_verdicts_by_converting(self):
        """Tests the verdicts against the register alone, without reading anything back."""
        sources = defaultdict(set)
        for place in self.index:
            sources[self.latin[place]].add(place.name)
        for place in self.index:
            latin = self.latin[place]
            if self.verdicts[place] == "reversible":
                assert sources[latin] == {place.name}, place
            elif len(latin) <= 3 and " " not in latin:
                assert sources[latin] != {place.name}, place


def random_places(chance):
    def names_from(characters):
        return ["".join(chance.choices(characters, k=5)).strip() for _ in range(100)]

    names = SHORT_NAMES + chance.choices(SHORT_NAMES, k=100) + [""]
    names += names_from([" ", *CHARACTERS]) + names_from([" ", *CHARACTERS, *MISTAKES])
    chance.shuffle(names)
    ids = chance.sample(range(len(names)), len(names))
    return [Place(str(number), name) for number, name in zip(ids, names)]


def write(path, lines, chance):
    typed = [unicodedata.normalize(chance.choice(["NFC", "NFD"]), line) for line in lines]
    Path(path).write_text("\n".join(typed), encoding="utf-8")


def check(chance):
    source = "".join(chance.sample(LETTERS, len(LETTERS)))
    places = random_places(chance)
    tables = [Table(f"table{number}", chance) for number in range(chance.randint(1, 3))]
    max_ways = chance.choice([1, 2, 5, 50])
    print(source, max_ways, [table.lines() for table in tables])

    write("source", ["[signs]", "-", "[letters]", *(f"{c.upper()} {c}" for c in source)], chance)
    write("register", ["id,name", *(",".join(place) for place in places)], chance)
    for table in tables:
        write(table.title, table.lines(), chance)
    options = ["--source", "source"] + ([] if max_ways == 5 else ["--ways", str(max_ways)])
    command = [os.environ["PROGRAM"], *options, "register", *(table.title for table in tables)]
    report = subprocess.check_output(command, encoding="utf-8")
    comparison, *sections = report.removesuffix("\n").split("\n\n")

    findings = [Findings(places, source, table) for table in tables]
    lines = comparison.split("\n")[2:]
    assert_rows([line.split() for line in lines[: len(tables)]], [f.totals() for f in findings])
    assert lines[len(tables) :] == [f.note_on_dropped() for f in findings if f.dropped], lines
    for found in findings:
        heading, index, collisions, ways_back, held, *sections = sections
        assert heading == f"== {found.table.title} =="
        found.check_index(index)
        found.check_collisions(collisions)
        found.check_ways_back(ways_back, max_ways)
        found.check_held(held)
        found.check_verdicts_by_converting()
    assert not sections


for seed in range(40):
    check(random.Random(seed))
