#!/usr/bin/env python3
# Runs the built program on a large shuffled shelf, and follows the moves that it prints. The
# labels are written from known values, so their order doesn't depend on the program's parser.
import bisect
import hashlib
import os
import random
import re
import subprocess
from fractions import Fraction

BOOK_COUNT = 50_000
MOVE = re.compile(
    r"\d+\. Move (.+) from position (\d+) to (\d+), (?:just after (.+?)|at the left end)\.( Find it .+)?"
)

rng = random.Random(1)


def decimals():
    digits = "".join(rng.choices("0359", k=rng.randint(1, 3)))
    return digits, Fraction("0." + digits)


def new_book():
    """Returns a label and the value that it sorts by, which is None if it's unreadable."""
    if rng.random() < 0.01:
        return "QA7? .B3", None
    letters, number = rng.choice(["P", "Q", "QA", "Z"]), rng.choice([9, 76, 100])
    label, cutters, year, volume, copy = f"{letters}{number}", [], [], [], []
    if rng.random() < 0.5:
        digits, value = decimals()
        label += "." + digits
        number += value
    for letter in rng.choices("AB", k=rng.randint(0, 2)):
        digits, value = decimals()
        label += f" .{letter}{digits}"
        cutters.append((letter, value))
    if rng.random() < 0.5:
        year = [rng.choice([1999, 2004])]
        label += f" {year[0]}"
    if rng.random() < 0.5:
        volume = [rng.choice([2, 10])]
        label += f" v.{volume[0]}"
    if rng.random() < 0.5:
        copy = [rng.choice([2, 10])]
        label += f" c.{copy[0]}"
    return label, (letters, number, cutters, year, volume, copy)


def most_that_can_stay(values):
    ends = []
    for value in values:
        at = bisect.bisect_right(ends, value)
        ends[at : at + 1] = [value]
    return len(ends)


def where_to_look(shelf, at):
    if at == 0:
        return " Find it at the left end."
    label, value = shelf[at - 1]
    return None if value is None else f" Find it just after {label}."


def where_it_ends_up(shelf, at):
    if at == 0:
        return " It ends up at position 1, at the left end."
    label, value = shelf[at - 1]
    return f" It ends up at position {at + 1}" + ("." if value is None else f", just after {label}.")


def follow_moves(shelf, *options):
    """Returns a digest of the moves' positions, in their order."""
    values = [value for _, value in shelf if value is not None]
    unreadable = [at + 1 for at, (_, value) in enumerate(shelf) if value is None]
    scan = "".join(label + "\n" for label, _ in shelf)
    run = subprocess.run([os.environ["PROGRAM"], *options], input=scan, capture_output=True, text=True)
    assert (run.returncode, run.stderr) == (1, ""), (run.returncode, run.stderr)

    *lines, summary = run.stdout.splitlines()
    for position, line in zip(unreadable, lines):
        assert line.startswith(f"Can't read \"QA7? .B3\" at position {position} "), line

    moves, digest = lines[len(unreadable) :], hashlib.sha256()
    for line in moves:
        label, source, target, neighbor, directions = MOVE.fullmatch(line).groups()
        assert directions == where_to_look(shelf, int(source) - 1), line
        book, at = shelf.pop(int(source) - 1), int(target) - 1
        assert book[0] == label and book[1] is not None, line
        assert neighbor == (shelf[at - 1][0] if at > 0 else None), line
        shelf.insert(at, book)
        digest.update(f"{source} {target}\n".encode())

    endings = [where_it_ends_up(shelf, at) for at, (_, value) in enumerate(shelf) if value is None]
    for ending, line in zip(endings, lines):
        assert line.endswith(ending), line

    assert [value for _, value in shelf if value is not None] == sorted(values)
    assert len(moves) == len(values) - most_that_can_stay(values)
    assert summary == f"{BOOK_COUNT:,} books, {len(unreadable):,} unreadable, {len(moves):,} moves.", summary
    return digest.hexdigest()[:16]


# Many plans are equally short. The digests are of those that were given before a move said where to
# find its book, which mustn't change them.
books = [new_book() for _ in range(BOOK_COUNT)]
digest = follow_moves(list(books))
assert digest == "f3c3e4d32cdccaec", digest

# A copy number is the last thing that a label sorts by.
digest = follow_moves([(label, value and value[:-1]) for label, value in books], "--ignore-copy-numbers")
assert digest == "46d6fae432003a63", digest
