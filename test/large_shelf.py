#!/usr/bin/env python3
# Runs the built program on a large shuffled shelf, and follows the moves that it prints. The
# labels are written from known values, so their order doesn't depend on the program's parser.
import bisect
import hashlib
import os
import random
import re
import subprocess
from collections import Counter
from fractions import Fraction

BOOK_COUNT = 50_000
MOVE = re.compile(r"\d+\. Move (.+) from position (\d+) to (\d+), (.+?)\.( Find it .+)?")

rng = random.Random(1)


def decimals():
    digits = "".join(rng.choices("0359", k=rng.randint(1, 3)))
    return digits, Fraction("0." + digits)


def new_book():
    """Returns a label and the value that it sorts by, which is None if it's unreadable."""
    if rng.random() < 0.01:
        return "QA7? .B3", None
    letters, number = rng.choice(["P", "Q", "QA", "Z"]), rng.choice([9, 76, 100])
    label, cutters, year, volume, copy = f"{letters}{number}", [], [], [], []
    if rng.random() < 0.5:
        digits, value = decimals()
        label += "." + digits
        number += value
    for letter in rng.choices("AB", k=rng.randint(0, 2)):
        digits, value = decimals()
        label += f" .{letter}{digits}"
        cutters.append((letter, value))
    if rng.random() < 0.5:
        year = [rng.choice([1999, 2004])]
        label += f" {year[0]}"
    if rng.random() < 0.5:
        volume = [rng.choice([2, 10])]
        label += f" v.{volume[0]}"
    if rng.random() < 0.5:
        copy = [rng.choice([2, 10])]
        label += f" c.{copy[0]}"
    return label, (letters, number, cutters, year, volume, copy)


def most_that_can_stay(values):
    ends = []
    for value in values:
        at = bisect.bisect_right(ends, value)
        ends[at : at + 1] = [value]
    return len(ends)


class Shelf:
    """The books from left to right. `codes` has a character for each label, which is quick to count."""

    def __init__(self, books):
        self.books = list(books)
        self.totals = Counter(label for label, _ in books)
        self.code = {label: chr(at) for at, label in enumerate(self.totals)}
        self.codes = "".join(self.code[label] for label, _ in books)

    def take(self, at):
        book = self.books.pop(at)
        self.totals[book[0]] -= 1
        self.codes = self.codes[:at] + self.codes[at + 1 :]
        return book

    def put(self, at, book):
        self.books.insert(at, book)
        self.totals[book[0]] += 1
        self.codes = self.codes[:at] + self.code[book[0]] + self.codes[at:]

    def place(self, at):
        """Returns the words for a position, or None if the book on its left is unreadable."""
        if at == 0:
            return "at the left end"
        label, value = self.books[at - 1]
        if value is None:
            return None
        if self.totals[label] == 1:
            return f"just after {label}"
        nth = self.codes.count(self.code[label], 0, at)
        return f"just after {label} ({nth} of {self.totals[label]} from the left)"


def follow_moves(books, *options):
    """Returns a digest of the moves' positions, in their order."""
    values = [value for _, value in books if value is not None]
    unreadable = [at + 1 for at, (_, value) in enumerate(books) if value is None]
    scan = "".join(label + "\n" for label, _ in books)
    run = subprocess.run([os.environ["PROGRAM"], *options], input=scan, capture_output=True, text=True)
    assert (run.returncode, run.stderr) == (1, ""), (run.returncode, run.stderr)

    *lines, summary = run.stdout.splitlines()
    for position, line in zip(unreadable, lines):
        assert line.startswith(f"Can't read \"QA7? .B3\" at position {position} "), line

    moves, digest = lines[len(unreadable) :], hashlib.sha256()
    shelf = Shelf(books)
    for line in moves:
        label, source, target, destination, directions = MOVE.fullmatch(line).groups()
        found = shelf.place(int(source) - 1)
        assert directions == (found and f" Find it {found}."), line
        book, at = shelf.take(int(source) - 1), int(target) - 1
        assert book[0] == label and book[1] is not None, line
        assert destination == shelf.place(at), line
        shelf.put(at, book)
        digest.update(f"{source} {target}\n".encode())

    endings = [at for at, (_, value) in enumerate(shelf.books) if value is None]
    for at, line in zip(endings, lines):
        place = shelf.place(at)
        assert line.endswith(f". It ends up at position {at + 1}" + (f", {place}." if place else ".")), line

    assert [value for _, value in shelf.books if value is not None] == sorted(values)
    assert len(moves) == len(values) - most_that_can_stay(values)
    assert summary == f"{BOOK_COUNT:,} books, {len(unreadable):,} unreadable, {len(moves):,} moves.", summary
    return digest.hexdigest()[:16]


# Many plans are equally short, and any of them would pass the checks above. The digests guard which
# one is given: which books move, in what order, and between which positions. They leave out the
# wording, so a digest only changes if a librarian would be told to make different moves.
books = [new_book() for _ in range(BOOK_COUNT)]
digest = follow_moves(books)
assert digest == "f3c3e4d32cdccaec", digest

# A copy number is the last thing that a label sorts by.
digest = follow_moves([(label, value and value[:-1]) for label, value in books], "--ignore-copy-numbers")
assert digest == "46d6fae432003a63", digest

# Thousands of copies of each label, and thousands of unreadable books. QA76 and QA076 sort alike.
few = [("QA9", 9), ("QA76", 76), ("QA076", 76), ("QA100", 100), ("QA7? .B3", None)]
digest = follow_moves(rng.choices(few, k=BOOK_COUNT))
assert digest == "11c684e09dd3f15c", digest
