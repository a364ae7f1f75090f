#!/usr/bin/env python3
# Capitals, spaces and punctuation in the heading of available or max_females never change an
# answer. Other letters or digits make it another column. The other five titles are stricter.
import random
import string

from planner import answer, export, refusal

TITLES = ["id", "name", "sex", "sire", "dam", "available", "max_females"]
LOOSE = ["available", "max_females"]

HERD = [
    ["S1", "Inca", "M", "", "", "no", ""],
    ["D1", "Daisy", "F", "", "", "no", ""],
    ["F1", "Luna", "F", "", "", "", ""],
    ["M1", "Nero", "M", "S1", "D1", "no", ""],
    ["M2", "Otto", "M", "S1", "D1", "yes", "0"],
    ["M3", "Pico", "M", "S1", "D1", "", "3"],
]

MARKS = string.punctuation + " \t\u00a0\u200b–’¿？✓"
LETTERS_AND_DIGITS = string.ascii_letters + string.digits + "éñЖ可٣"

rng = random.Random(1)


def plan(rows):
    export("herd.csv", rows)
    return answer("plan")


def renamed(title, heading, herd=HERD):
    return plan([[heading if other == title else other for other in TITLES]] + herd)


def without(title):
    at = TITLES.index(title)
    return plan([row[:at] + row[at + 1 :] for row in [TITLES] + HERD])


def inserted(text, character):
    at = rng.randint(0, len(text))
    return text[:at] + character + text[at:]


def in_any_capitals(text):
    return "".join(rng.choice([letter, letter.upper()]) for letter in text)


def dressed(text):
    heading = in_any_capitals(text.replace("_", rng.choice(["_", ""])))
    for mark in rng.choices(MARKS, k=rng.randint(0, 3)):
        heading = inserted(heading, mark)
    return heading


wrong = []


def expect(what, heading, got, right):
    if got != right:
        wrong.append(f"{heading!r} {what}")


plain = plan([TITLES] + HERD)
assert plain.exit_code == 0 and "Luna (F1)  Pico (M3)" in plain.stdout, plain

for title in LOOSE:
    ignored = without(title)
    assert ignored.exit_code == 0 and ignored != plain, ignored

    letters = title.replace("_", "")
    with_each_mark = [inserted(letters, mark) for mark in MARKS]
    for heading in with_each_mark + [dressed(title) for _ in range(60)]:
        expect(f"should count as {title}", heading, renamed(title, heading), plain)

    longer = [inserted(title, extra) for extra in LETTERS_AND_DIGITS]
    shorter = [letters[:at] + letters[at + 1 :] for at in range(len(letters))]
    for heading in map(dressed, longer + shorter + ["", "Availability", f"{title} 2026"]):
        expect("should be ignored", heading, renamed(title, heading), ignored)

    twice = refusal("herd.csv", 1, f"there are two {title} columns")
    bad_herd = [list(row) for row in HERD]
    bad_herd[-1][TITLES.index(title)] = "maybe"
    bad_cell = plan([TITLES] + bad_herd)
    assert bad_cell.exit_code == 1, bad_cell
    for _ in range(20):
        first, second = dressed(title), dressed(title)
        header = [first if other == title else other for other in TITLES] + [second]
        got = plan([header] + [row + [""] for row in HERD])
        expect("should be refused", (first, second), got, twice)
        expect("should have its cells checked", first, renamed(title, first, bad_herd), bad_cell)

for title in TITLES:
    if title not in LOOSE:
        heading = f" {in_any_capitals(title)} "
        expect(f"should count as {title}", heading, renamed(title, heading), plain)
        ignored = without(title)
        for heading in [inserted(title, mark) for mark in "?_-.#"] + [f"{title[0]} {title[1:]}"]:
            expect("should be ignored", heading, renamed(title, heading), ignored)

assert not wrong, f"{len(wrong)} headings went wrong, such as: {'; '.join(wrong[:3])}"
