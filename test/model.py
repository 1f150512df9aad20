#!/usr/bin/env python3
"""Compares every cell that the built program, $PROGRAM, prints with a brute-force model.

Each run has a random source order and up to three random tables. The register has every name of up
to four characters, so it has every source of a short spelling. It's shuffled, and also has repeated
names, names with spaces and names with mistakes. With --groups, tables have groups and marks,
which slow the model down, so each register has a sample of the short names.
Each run also asks for one region's report, and compares it with the whole one.
"""
import bisect
import functools
import itertools
import os
import random
import re
import subprocess
import sys
import unicodedata
from collections import defaultdict, namedtuple
from pathlib import Path

LETTERS = "йәш"
CHARACTERS = "-йәшЙӘШ"
SHORT_NAMES = [
    "".join(name) for size in range(1, 5) for name in itertools.product(CHARACTERS, repeat=size)
]
LOOKALIKES = {"ə": "ә", "z": None}
MISTAKES = [*LOOKALIKES, "я", "/"]
SPELLINGS = ["i", "ı", "s", "h", "sh", "si", "ıh"] * 2 + ["'", "'i"]
SPELLINGS += ["", None]  # "" drops a letter, and None gives it no row.
FORMS = {"small": str.lower, "capitalized": str.capitalize, "all caps": str.upper}
REACH = 5  # A row looks at up to four letters, and the character after them.

LOOKALIKE_REGION = "Аб\N{LATIN SMALL LETTER A}й"
REGIONS = ["Абай", "абай", "Абай 2", LOOKALIKE_REGION]

Place = namedtuple("Place", "id name region")


class Table:
    def __init__(self, title, chance, has_groups):
        self.title = title
        self.capitals = {"i": chance.choice("İİI"), "ı": "I", "s": "S", "h": "H", "'": "'"}
        if chance.random() < 0.8:
            self.capitals["sh"] = "Sh"
        self.order = chance.sample(list(self.capitals), len(self.capitals))
        drawn = {letter: chance.choice(SPELLINGS) for letter in LETTERS}
        self.rows = {letter: latin for letter, latin in drawn.items() if latin is not None}
        self.has_groups = has_groups
        if has_groups:
            for _ in range(chance.randint(1, 12)):
                letters = "".join(chance.choices(LETTERS, k=chance.choice([1, 1, 2, 2, 2, 3, 4])))
                left = chance.choice(["{}", "{}", "^{}", "{}$", "^{}$"]).format(letters)
                self.rows.setdefault(left, chance.choice(["-", *filter(None, SPELLINGS)]))
            self.rows = dict(chance.sample(list(self.rows.items()), len(self.rows)))
        self.spellings = {" ": " ", "-": "-", **self.rows}

    def lines(self):
        letters = [c if c == "'" else f"{self.capitals[c]} {c}" for c in self.order]
        rows = [f"{letter} {latin or '(dropped)'}" for letter, latin in self.rows.items()]
        return ["[letters]", *letters, "[spellings]", *rows]

    @functools.cache
    def spell(self, left, form):
        small = self.spellings[left]
        if form == "small":
            return small
        count = 0 if form == "all caps" else 1
        return re.sub("[^' -]", lambda c: self.capitals[c[0]], small, count=count)

    @functools.cache
    def step(self, before, ahead):
        """The next part of a name and its Latin, which is None if it's unmapped."""
        fitting = [left for left in self.spellings if form_at(left, before, ahead)]
        if not fitting:
            return ahead[0], None
        left = max(fitting, key=lambda left: (len(left.strip("^$")), "^" in left, "$" in left))
        return ahead[: len(left.strip("^$"))], self.spell(left, form_at(left, before, ahead))

    @functools.cache
    def steps(self, name):
        steps, before = [], " "
        while name:
            part, latin = self.step(before, name[:REACH])
            steps.append((part, latin))
            before, name = part[-1], name[len(part) :]
        return steps

    def convert(self, name):
        parts = [latin for _, latin in self.steps(name)]
        return None if None in parts else "".join(parts)

    def loses_letter(self, name):
        return any(latin == "" for _, latin in self.steps(name))

    def key(self, latin):
        places = {" ": -2, "-": -1}
        for place, small in enumerate(self.order):
            for form in [small, self.capitals[small], "SH" if small == "sh" else small]:
                places.setdefault(form, place)
        return [places[c] for c in re.findall("sh|Sh|SH|." if "sh" in places else ".", latin)]

    @functools.cache
    def ways_back(self, latin, before=" "):
        """Tries each row in all of its forms, in front of every way back for the rest."""
        if not latin:
            return {""}
        return {
            part + rest
            for left in self.spellings
            for form, typed in FORMS.items()
            for part, written in [(typed(left.strip("^$")), self.spell(left, form))]
            if written and latin.startswith(written)
            for rest in self.ways_back(latin[len(written) :], part[-1])
            if self.step(before, (part + rest)[:REACH]) == (part, written)
        }

    def verdict(self, name):
        if self.loses_letter(name):
            return "loses a letter"
        if self.ways_back(self.convert(name)) != {name}:
            return "ambiguous"
        return "could hide a letter" if "" in self.rows.values() else "reversible"

    def reasons_to_hold(self, name):
        if not name:
            return ["the name is blank"]
        unmapped = [part for part, latin in self.steps(name) if latin is None]
        return [reason(character, name) for character in dict.fromkeys(unmapped)]


@functools.cache
def form_at(left, before, ahead):
    """The form in which a row fits at the start of `ahead`, if it does."""
    letters = left.strip("^$")
    typed = ahead[: len(letters)]
    if typed.lower() != letters:
        return None
    before, after = (c if c in CHARACTERS else "-" for c in [before, f"{ahead}-"[len(letters)]])
    if ("^" in left and before != "-") or ("$" in left and after != "-"):
        return None
    if typed == letters:
        return "small"
    if len(letters) == 1:
        among_capitals = after.isupper() or (before.isupper() and not after.islower())
        return "all caps" if among_capitals else "capitalized"
    if typed == letters.capitalize() and not (before.isupper() or after.isupper()):
        return "capitalized"
    if typed == letters.upper() and not (before.islower() or after.islower()):
        return "all caps"
    return None


def reason(character, name):
    described = f"{character} (U+{ord(character):04X} {unicodedata.name(character)})"
    words = [word for word in re.split("[- /]", name) if re.search("[йәшЙӘШя]", word)]
    if character not in LOOKALIKES or character not in "".join(words):
        return f"unmapped {described}"
    if LOOKALIKES[character]:
        return f"lookalike {described}, perhaps for the Cyrillic {LOOKALIKES[character]}"
    return f"{described} in a Cyrillic word"


def read_rows(section, title, headings):
    """Cuts each line into cells where the headings start. Numbers are wider than theirs."""
    if section == f"{title}: none":
        return []
    first, header, *lines = section.split("\n")
    assert first == title and re.split("  +", header.strip()) == headings and lines, section[:200]
    starts = [header.index(heading) for heading in headings if heading not in ["No.", "Was"]]
    spans = list(zip(starts, starts[1:] + [None]))
    return [line[: starts[0]].split() + [line[a:b].rstrip() for a, b in spans] for line in lines]


def assert_rows(printed, expected):
    for row, expected_row in itertools.zip_longest(printed, expected):
        assert row and expected_row, (row, expected_row)
        assert row == [str(cell).rstrip() for cell in expected_row], (row, expected_row)


def longest_rise(numbers):
    ends = []
    for number in numbers:
        at = bisect.bisect(ends, number)
        ends[at : at + 1] = [number]
    return len(ends)


class Findings:
    """What the report has to say about one table."""

    def __init__(self, places, source, table):
        self.table = table
        self.dropped = [letter for letter in source if table.rows.get(letter) == ""]
        self.held = [place for place in places if table.reasons_to_hold(place.name)]
        old = [place for place in places if not table.reasons_to_hold(place.name)]
        old.sort(key=lambda place: [f" -{source}".index(c) for c in place.name.lower()])
        self.was = {place: number for number, place in enumerate(old, 1)}
        self.latin = {place: table.convert(place.name) for place in old}
        self.verdicts = {place: table.verdict(place.name) for place in old}
        self.index = sorted(old, key=lambda place: table.key(self.latin[place].strip()))
        self.to_refile = len(old) - longest_rise(self.was[place] for place in self.index)

        groups = defaultdict(list)
        for place in old:
            groups[self.latin[place].strip()].append(place)
        self.collisions = {
            latin: group for latin, group in groups.items() if len({p.name for p in group}) > 1
        }
        self.merged = {place for group in self.collisions.values() for place in group}

    def count(self, verdict, region=None):
        return sum(self.verdicts[p] == verdict for p in self.index if region in [None, p.region])

    def totals(self):
        return [
            self.table.title,
            len(self.index),
            len(self.held),
            len(self.merged),
            self.count("reversible"),
            len(self.index) - self.count("reversible"),
            sum(number != self.was[place] for number, place in enumerate(self.index, 1)),
            self.to_refile,
        ]

    def note_on_dropped(self, region=None):
        doubted = self.count("could hide a letter", region)
        return (
            f"{self.table.title} drops {' and '.join(self.dropped)}, so no name is reversible. "
            f"For {doubted:,} name{'' if doubted == 1 else 's'}, that is the only doubt."
        )

    def check_index(self, section):
        rows = read_rows(section, "Index", ["No.", "Was", "Latin", "Name", "ID", "Notes"])

        # Any smallest set of names to refile will do.
        staying = [int(row[1]) for row in rows if not row[5].endswith(", refile")]
        assert staying == sorted(staying) and len(rows) - len(staying) == self.to_refile

        expected = []
        for number, place in enumerate(self.index, 1):
            notes = self.verdicts[place] + (", merges" if place in self.merged else "")
            was = self.was[place]
            expected.append([number, was, self.latin[place], place.name, place.id, notes])
        assert_rows([row[:5] + [row[5].removesuffix(", refile")] for row in rows], expected)

    def check_collisions(self, section, region=None):
        expected = [
            ["" if at else latin or "(blank)", place.name, place.id]
            for latin, group in self.collisions.items()
            if any(region in [None, place.region] for place in group)
            for at, place in enumerate(group)
        ]
        assert_rows(read_rows(section, "Collisions", ["Latin", "Name", "ID"]), expected)

    def check_ways_back(self, section, max_ways):
        headings = ["Latin", "Name", "ID", "Also reads as"]
        rows = read_rows(section, "More than one way back", headings)
        doubted = [place for place in self.index if self.verdicts[place] != "reversible"]
        assert_rows([row[:3] for row in rows], [[self.latin[p], p.name, p.id] for p in doubted])
        for row, place in zip(rows, doubted):
            ways = self.table.ways_back(self.latin[place]) - {place.name}
            others = {way.rstrip() for way in ways} - {""}
            if not others:
                assert row[3] == f"perhaps another spelling with {' or '.join(self.dropped)}", row
                continue
            listed = [way.rstrip() for way in row[3].split(" | ")]
            if len(others) > max_ways:
                assert listed.pop() == "and more", row
            assert len(others & set(listed)) == len(listed) == min(len(others), max_ways), row

    def check_held(self, section, region=None):
        expected = [
            ["", "", why] if at else [place.name, place.id, why]
            for place in self.held
            if region in [None, place.region]
            for at, why in enumerate(self.table.reasons_to_hold(place.name))
        ]
        assert_rows(read_rows(section, "Held for review", ["Name", "ID", "Reason"]), expected)

    def check_verdicts_by_converting(self):
        """Tests the verdicts against the register alone, without reading anything back."""
        sources = defaultdict(set)
        for place in self.index:
            sources[self.latin[place]].add(place.name)
        for place in self.index:
            latin = self.latin[place]
            if self.verdicts[place] == "reversible":
                assert sources[latin] == {place.name}, place
            # With groups, a short spelling's other source may be too long to be in the register.
            elif len(latin) <= 3 and " " not in latin and not self.table.has_groups:
                assert sources[latin] != {place.name}, place

    def check_extract(self, region, totals, sections, whole_sections):
        """Compares a region's part with the whole report, which has been checked."""
        own = [place for place in self.index if place.region == region]
        held = [place for place in self.held if place.region == region]
        ids = {place.id for place in own}

        def narrowed(at, title, headings):
            whole = read_rows(whole_sections[at], title, headings)
            rows = read_rows(sections[at], title, headings)
            assert_rows(rows, [row for row in whole if row[-2] in ids])
            return rows

        assert sections[0] == whole_sections[0]
        index = narrowed(1, "Index", ["No.", "Was", "Latin", "Name", "ID", "Notes"])
        self.check_collisions(sections[2], region)
        narrowed(3, "More than one way back", ["Latin", "Name", "ID", "Also reads as"])
        self.check_held(sections[4], region)

        reversible = self.count("reversible", region)
        expected = [
            self.table.title,
            len(own),
            len(held),
            len(self.merged.intersection(own)),
            reversible,
            len(own) - reversible,
            sum(row[0] != row[1] for row in index),
            sum(row[5].endswith(", refile") for row in index),
        ]
        assert_rows([totals.split()], [expected])


def random_places(chance, has_groups):
    def names_from(characters):
        return ["".join(chance.choices(characters, k=5)).strip() for _ in range(100)]

    short = chance.sample(SHORT_NAMES, 200) if has_groups else SHORT_NAMES
    names = short + chance.choices(SHORT_NAMES, k=100) + [""]
    names += names_from([" ", *CHARACTERS]) + names_from([" ", *CHARACTERS, *MISTAKES])
    chance.shuffle(names)
    ids = chance.sample(range(len(names)), len(names))
    return [Place(str(n), name, ["", *REGIONS][n % 5]) for n, name in zip(ids, names)]


def respaced(region, chance):
    return region.replace(" ", "".join(chance.choices(" \u00a0\u202f", k=chance.randint(1, 3))))


def write(path, lines, chance):
    typed = [unicodedata.normalize(chance.choice(["NFC", "NFD"]), line) for line in lines]
    Path(path).write_text("\n".join(typed), encoding="utf-8")


def check(chance, has_groups):
    source = "".join(chance.sample(LETTERS, len(LETTERS)))
    places = random_places(chance, has_groups)
    tables = [Table(f"table{n}", chance, has_groups) for n in range(chance.randint(1, 3))]
    max_ways = chance.choice([1, 2, 5, 50])
    print(source, max_ways, [table.lines() for table in tables])

    write("source", ["[signs]", "-", "[letters]", *(f"{c.upper()} {c}" for c in source)], chance)
    rows = [f"{place.id},{place.name},{respaced(place.region, chance)}" for place in places]
    write("register", ["id,name,region", *rows], chance)
    for table in tables:
        write(table.title, table.lines(), chance)
    options = ["--source", "source"] + ([] if max_ways == 5 else ["--ways", str(max_ways)])
    command = [os.environ["PROGRAM"], *options, "register", *(table.title for table in tables)]
    report = subprocess.check_output(command, encoding="utf-8")
    comparison, *sections = report.removesuffix("\n").split("\n\n")

    findings = [Findings(places, source, table) for table in tables]
    lines = comparison.split("\n")[2:]
    assert_rows([line.split() for line in lines[: len(tables)]], [f.totals() for f in findings])
    assert lines[len(tables) :] == [f.note_on_dropped() for f in findings if f.dropped], lines
    for found in findings:
        heading, index, collisions, ways_back, held, *sections = sections
        assert heading == f"== {found.table.title} =="
        found.check_index(index)
        found.check_collisions(collisions)
        found.check_ways_back(ways_back, max_ways)
        found.check_held(held)
        found.check_verdicts_by_converting()
    assert not sections

    region = chance.choice(REGIONS)
    typed = unicodedata.normalize(chance.choice(["NFC", "NFD"]), respaced(f" {region} ", chance))
    extract = subprocess.check_output([*command, "--region", typed], encoding="utf-8")
    heading, comparison, *sections = extract.removesuffix("\n").split("\n\n")
    whole_sections = report.removesuffix("\n").split("\n\n")[1:]
    unclear = [place.id for place in places if place.region in ["", LOOKALIKE_REGION]]
    warning = f"Places with an unclear region: {len(unclear)} (the first is {unclear[0]})"
    assert heading == f"Region: {region}\n{warning}" and len(sections) == len(whole_sections)
    lines = comparison.split("\n")[2:]
    assert lines[len(tables) :] == [f.note_on_dropped(region) for f in findings if f.dropped], lines
    for at, found in enumerate(findings):
        own = slice(5 * at, 5 * at + 5)
        found.check_extract(region, lines[at], sections[own], whole_sections[own])


for seed in range(40):
    check(random.Random(seed), has_groups="--groups" in sys.argv)
    for cached in [Table.step, Table.steps, Table.ways_back]:
        cached.cache_clear()
