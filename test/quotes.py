#!/usr/bin/env python3
# Two checks of quotes that one_line_rows.py doesn't make. That script draws its slips at random,
# takes Python's word for what a line means, and never exports a cell with a line break.
# - Every pair of slips in the names and notes is tried here, and judged by the herd that was meant.
# - A spreadsheet's export is read if its notes are one line each, and refused if one is several.
import csv
import itertools
import re

from planner import answer, export, open_quote, write

# Each animal shows in H3's ranking, and each male has other parents than the rest.
HERD = [
    dict(id="H1", name="Atlas", sex="M", sire="", dam="", notes="shy"),
    dict(id="H4", name="Orion", sex="M", sire="H1", dam="H2", notes=""),
    dict(id="H5", name="Comet", sex="male", sire="H1", dam="", notes="calm"),
    dict(id="H2", name="Bella", sex="F", sire="", dam="", notes="white"),
    dict(id="H3", name="Luna", sex="F", sire="H1", dam="H2", notes="grey"),
]

LAYOUTS = [
    ["id", "name", "sex", "sire", "dam", "notes"],
    ["notes", "name", "dam", "id", "sire", "sex"],
    ["sex", "id", "notes", "name", "sire", "dam"],
]

# A cell that opens a quote and doesn't close it, and a later one that has a quote of any kind.
OPENERS = ['"{}', '"']
CLOSERS = ['"{}"', '"{}, II"', '"{} ""Nu"""', '"{}\nII"', '{} 4"', '{} 4" long', '"{}', '"']

# An exported note is made of these lines. They have each thing that makes a spreadsheet add quotes.
NOTE_LINES = ["", "shy", '"', 'staple 4"', "fine, dense, white, crimpy, long, soft"]


def table(layout):
    return [list(layout)] + [[animal[title] for title in layout] for animal in HERD]


def typed(rows):
    write("herd.csv", "".join(",".join(row) + "\n" for row in rows))
    return answer("rank H3")


def exported(rows, quoting):
    export("herd.csv", rows, quoting)
    return answer("rank H3")


def facts(ranking):
    """The ids and figures in a ranking. Its names are left out, since a slip may change one."""
    return re.findall(r"H\d|\d+ of 14|[\d.]+%", ranking.stdout)


meant = typed(table(LAYOUTS[0]))
assert meant.exit_code == 0 and {animal["id"] for animal in HERD} <= set(facts(meant)), meant


def is_as_meant(ranking):
    return ranking.exit_code == 0 and facts(ranking) == facts(meant)


def check_slips(layout):
    # The header's notes, and the free text of the first three animals.
    name, notes = layout.index("name"), layout.index("notes")
    places = [(0, notes)] + sorted(itertools.product([1, 2, 3], [name, notes]))
    for slips in itertools.product(itertools.combinations(places, 2), OPENERS, CLOSERS):
        two_places, *patterns = slips
        rows = table(layout)
        for (row, column), pattern in zip(two_places, patterns):
            rows[row][column] = pattern.format(rows[row][column])
        ranking = typed(rows)
        is_refused = ranking.exit_code == 1 and ranking.stdout == ""
        assert is_refused or is_as_meant(ranking), ("misread", rows, ranking)


def check_exports(layout):
    notes = [lines for count in [1, 2] for lines in itertools.product(NOTE_LINES, repeat=count)]
    notes.append(NOTE_LINES)
    for lines, row, quoting in itertools.product(notes, [0, 2], [csv.QUOTE_MINIMAL, csv.QUOTE_ALL]):
        rows = table(layout)
        rows[row][layout.index("notes")] = " ".join(lines)
        assert is_as_meant(exported(rows, quoting)), ("not read", rows)

        if len(lines) > 1:
            rows[row][layout.index("notes")] = "\n".join(lines)
            assert exported(rows, quoting) == open_quote("herd.csv", row + 1), ("not refused", rows)


for layout in LAYOUTS:
    check_slips(layout)
    check_exports(layout)
