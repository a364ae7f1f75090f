#!/usr/bin/env python3
# No slip with quotes loses an animal or changes its parents: the file is refused, or the ranking
# stays the same. Whatever a spreadsheet writes in a note, its export is read if the note is one
# line, and is refused if it's several.
import csv
import itertools
import os
import re
import subprocess

# Each animal shows in H3's ranking, and each male has other parents than the rest.
HERD = [
    dict(id="H1", name="Atlas", sex="M", sire="", dam="", notes="shy"),
    dict(id="H4", name="Orion", sex="M", sire="H1", dam="H2", notes=""),
    dict(id="H5", name="Comet", sex="male", sire="H1", dam="", notes="calm"),
    dict(id="H2", name="Bella", sex="F", sire="", dam="", notes="white"),
    dict(id="H3", name="Luna", sex="F", sire="H1", dam="H2", notes="grey"),
]

LAYOUTS = [
    ["id", "name", "sex", "sire", "dam", "notes"],
    ["notes", "name", "dam", "id", "sire", "sex"],
    ["sex", "id", "notes", "name", "sire", "dam"],
]

# A cell that opens a quote and doesn't close it, and a later one that has a quote of any kind.
OPENERS = ['"{}', '"']
CLOSERS = ['"{}"', '"{}, II"', '"{} ""Nu"""', '"{}\nII"', '{} 4"', '{} 4" long', '"{}', '"']

NOTES = [
    '"',
    'staple 4"\nfleece 3"',
    "\nshy\n\n",
    "fine, dense, white, crimpy, long, soft\nshy",
    "shy\nfine, dense, white, crimpy, long, soft",
    "fine, dense, white, crimpy, long, soft\n" * 3,
    "Crias:\nLuna,F,2019\nSol,M,2020\nInti,M,2021",
]


def ranking():
    """The ids and figures in H3's ranking, or None if the records are refused."""
    command = [os.environ["PROGRAM"], "--records", "records", "rank", "H3"]
    ran = subprocess.run(command, capture_output=True, text=True)
    if ran.returncode == 1 and ran.stdout == "":
        return None
    assert ran.returncode == 0, ran
    return re.findall(r"H\d|\d+ of 14|[\d.]+%", ran.stdout)


def table(layout):
    return [list(layout)] + [[animal[title] for title in layout] for animal in HERD]


def typed(rows):
    with open("records/herd.csv", "w") as file:
        file.writelines(",".join(row) + "\n" for row in rows)
    return ranking()


def exported(rows, quoting):
    with open("records/herd.csv", "w", newline="") as file:
        csv.writer(file, quoting=quoting).writerows(rows)
    return ranking()


os.mkdir("records")
right = typed(table(LAYOUTS[0]))
assert right is not None and {animal["id"] for animal in HERD} <= set(right)

wrong = []
for layout in LAYOUTS:
    # The header's notes, and the free text of the first three animals.
    name, notes = layout.index("name"), layout.index("notes")
    places = [(0, notes)] + sorted(itertools.product([1, 2, 3], [name, notes]))
    for slips in itertools.product(itertools.combinations(places, 2), OPENERS, CLOSERS):
        two_places, *patterns = slips
        rows = table(layout)
        for (row, column), pattern in zip(two_places, patterns):
            rows[row][column] = pattern.format(rows[row][column])
        if typed(rows) not in (None, right):
            wrong.append(("misread", rows))

    for note, row, quoting in itertools.product(NOTES, [0, 2], [csv.QUOTE_MINIMAL, csv.QUOTE_ALL]):
        rows = table(layout)
        rows[row][notes] = note
        if "\n" in note and exported(rows, quoting) is not None:
            wrong.append(("note of several lines not refused", rows))

        rows[row][notes] = note.replace("\n", " ")
        if exported(rows, quoting) != right:
            wrong.append(("export not read", rows))

assert not wrong, f"{len(wrong)} files went wrong, such as {wrong[:3]}"
