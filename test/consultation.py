"""What the large*.py scripts share: their number of senders, and how to run $PROGRAM."""
import csv
import io
import os
import subprocess
import sys

SENDERS = int(sys.argv[1]) if len(sys.argv) > 1 else 10_000


def table_for(*arguments):
    """Runs the program, and returns each row of its CSV as a dict by column name."""
    command = [os.environ["PROGRAM"], "--format", "csv", *arguments]
    output = subprocess.run(command, check=True, stdout=subprocess.PIPE).stdout.decode("utf-8-sig")
    return list(csv.DictReader(io.StringIO(output, newline="")))


def expect_rows(rows, expected):
    """Fails unless they're the same rows in any order, and shows two that differ."""
    assert sorted(rows) == sorted(expected), sorted(set(rows) ^ set(expected))[:2]
