"""What the Python scripts share: a records folder to write in, and the built program to read it."""
import csv
import io
import os
import subprocess
from collections import namedtuple

Answer = namedtuple("Answer", "exit_code stdout stderr")


def write(name, text):
    """Saves a file of records exactly as it's given."""
    os.makedirs("records", exist_ok=True)
    with open(f"records/{name}", "w", encoding="utf-8", newline="") as file:
        file.write(text)


def export(name, rows, quoting=csv.QUOTE_MINIMAL):
    """Saves a file of records as a spreadsheet would."""
    text = io.StringIO()
    csv.writer(text, quoting=quoting).writerows(rows)
    write(name, text.getvalue())


def answer(command):
    arguments = [os.environ["PROGRAM"], "--records", "records", *command.split()]
    ran = subprocess.run(arguments, capture_output=True, text=True)
    return Answer(ran.returncode, ran.stdout, ran.stderr)


def refusal(name, line, why):
    return Answer(1, "", f"alpaca: can't load the records: {name}:{line}: {why}\n")


def open_quote(name, line):
    why = "a quote isn't closed on its line. Close it, or take the line break out of the cell."
    return refusal(name, line, why)
