#!/usr/bin/env python3
# A row is one line. Whatever quotes a file has, and in whichever cells, it's refused at the first
# line that leaves one open, or else it means what its lines mean when each is read by itself.
import csv
import random

from planner import answer, export, open_quote, write

ANCESTORS = """id,name,sex,sire,dam,available
S1,,M,,,no
S2,,M,,,no
D1,,F,,,
D2,,F,,,
L1,Luna,F,S1,D1,
"""

TITLES = ["id", "name", "sex", "sire", "dam", "available"]
FREE_TITLES = ["notes", "colour", "breeder", "born"]

OPEN = ['"', '"{}', ' "{}', '"{}, kicks', '"{}""', '"""']
CLOSED = ['"{}"', ' "{}" ', '"{}, II"', '"{} ""Nu"""', '""', '""""', '{} 4"', '"{}" II', '{}""']


def draw_lines(rng):
    """A header and some males, with blank lines among them, as a person might type them."""
    free = FREE_TITLES[: rng.randint(1, 4)]
    titles = rng.sample(TITLES, len(TITLES))
    start = rng.randint(0, len(titles))
    titles[start:start] = free
    rows = [titles]
    for n in range(rng.randint(2, 5)):
        animal = dict(
            id=f"N{n}",
            name=f"Nero {n}",
            sex=rng.choices(["M", "male", "gelding"], [8, 8, 1])[0],
            sire=rng.choice(["S1", "S2", ""]),
            dam=rng.choice(["D1", "D2", ""]),
            available=rng.choice(["yes", "", "no"]),
        )
        rows.append([animal.get(title, "shy") for title in titles])

    def slip(row, column, patterns):
        if row < len(rows):
            rows[row][column] = rng.choice(patterns).format(rows[row][column])

    def any_column():
        return rng.choice([rng.randrange(len(titles)), start + rng.randrange(len(free))])

    for _ in range(rng.randint(0, 3)):
        slip(rng.randrange(len(rows)), any_column(), CLOSED)

    top = rng.randrange(len(rows))
    kind = rng.choice(["none", "scattered", "one column", "ditto marks"])
    if kind == "scattered":
        for _ in range(rng.randint(1, 4)):
            slip(rng.randrange(len(rows)), any_column(), OPEN)
    elif kind == "one column":
        column = any_column()
        slip(top, column, OPEN)
        slip(top + rng.randint(1, 2), column, OPEN + CLOSED)
    elif kind == "ditto marks":
        for row in range(top, top + rng.randint(1, 4)):
            for column in range(start, start + len(free)):
                slip(row, column, ['"', '"', '"', "{}"])

    lines = [",".join(row) for row in rows]
    for _ in range(rng.randint(0, 2)):
        lines.insert(rng.randint(0, len(lines)), rng.choice(["", " ", ",,", '"",""']))
    return lines


def read_alone(line):
    """The cells that Python finds in one line, or None if it would go on into the next."""
    cells, *rest = csv.reader([line + "\n", "next\n"], skipinitialspace=True)
    return cells if rest else None


write("ancestors.csv", ANCESTORS)

rng = random.Random(1)
let_through, wrong, open_files, sound_files = [], [], 0, 0
for _ in range(1000):
    lines = draw_lines(rng)
    end = rng.choice(["\n", "\r\n", "\r"])
    text = rng.choice(["", "\ufeff"]) + end.join(lines) + rng.choice(["", end])
    write("new.csv", text)
    ranking = answer("rank L1")

    rows = [read_alone(line) for line in lines]
    if None in rows:
        open_files += 1
        if ranking != open_quote("new.csv", rows.index(None) + 1):
            (let_through if ranking.exit_code == 0 else wrong).append((text, ranking))
        continue

    if ranking.exit_code == 0:
        sound_files += 1
        added = sum(1 for cells in rows if "".join(cells).strip()) - 1
        if f" {5 + added} animals " not in answer("check").stdout:
            wrong.append((text, "an animal is missing"))

    export("new.csv", rows)
    if ranking != answer("rank L1"):
        wrong.append((text, ranking))

assert not let_through, f"{len(let_through)} open quotes were let through, such as {let_through[0]}"
assert not wrong, f"{len(wrong)} files got the wrong answer, such as {wrong[0]}"
assert open_files > 300 and sound_files > 150, (open_files, sound_files)
