#!/usr/bin/env python3
# Compares the built program with a regular expression written from README.md. The proofs trust
# shelf/spelling.stet to say what a label is and how it sorts, so this is a second opinion on that.
import itertools
import os
import re
import subprocess
from fractions import Fraction

GAP = r"[ \t]*"
WORK = r"(?:[a-z]{1,2}(?![^ \t]))?"
CUTTER = rf"{GAP}(?:\.{GAP})?([A-Z])([0-9]+)({WORK})"
KINDS = {"v": 1, "vol": 1, "no": 2, "pt": 3, "suppl": 4}
MARK = rf"{GAP}(v|vol|no|pt|suppl)\.(?:{GAP}([0-9]+)(?:([A-Z])|-([0-9]+))?)?"
LABEL = re.compile(
    rf"{GAP}(?P<letters>[A-Z]{{1,3}}){GAP}(?P<number>[0-9]{{1,4}}(?:\.[0-9]+)?)"
    rf"(?P<cutters>(?:{CUTTER}){{0,3}})"
    rf"(?:[ \t]+(?P<year>[0-9]{{4}})(?P<work>{WORK}))?"
    rf"(?P<marks>(?:{MARK})*)"
    rf"(?:{GAP}c\.{GAP}(?P<copy>[0-9]+))?{GAP}"
)

# Spaces, dots and zeros are the damage that can change what a label means.
DAMAGE = ["", " ", "\t", ".", "0", "5", "B", "v", "-", "\r", "\f"]
SAMPLES = ["QA70.05 .B30 C4 2004 v.10", "E184.A1", "Z1 2000", "Z1 v.2", "G1.N4 P2S7", "KFN5999"]
SAMPLES += ["Z1 c.2", "Z1.A50x B2 1990c c.2", "Z1 no.5vol.2 pt.1", "Z1 v.2 suppl. c.5", "Z1 v.5B no.4-5"]


def optional(digits):
    return [int(digits)] if digits else []


def value_of_mark(word, number, letter, range_end):
    if (not number and word != "suppl") or (range_end and int(range_end) <= int(number)):
        return None
    suffix = (2, int(range_end)) if range_end else (1, letter) if letter else (0,)
    return KINDS[word], optional(number), suffix


def value_of(label):
    """Returns what the label sorts by, or None if it's unreadable."""
    match = LABEL.fullmatch(label)
    if not match:
        return None
    cutters = re.findall(CUTTER, match["cutters"])
    marks = [value_of_mark(*mark) for mark in re.findall(MARK, match["marks"])]
    if None in marks or len({mark[0] for mark in marks}) < len(marks):
        return None
    return (
        match["letters"],
        Fraction(match["number"]),
        [(letter, Fraction("0." + digits), work) for letter, digits, work in cutters],
        [int(match["year"]), match["work"]] if match["year"] else [],
        marks,
        optional(match["copy"]),
    )


def damaged(labels):
    """Returns the labels that inserting, replacing or deleting one character can make."""
    return {
        label[:at] + damage + label[at + removed :]
        for label in labels
        for at in range(len(label) + 1)
        for damage in DAMAGE
        for removed in (0, 1)
    }


def run(labels, *options):
    scan = "".join(label + "\r\n" for label in labels).encode()
    result = subprocess.run([os.environ["PROGRAM"], *options], input=scan, capture_output=True)
    assert result.stderr == b"", result.stderr
    return result.returncode, result.stdout.decode()


def reported_lines(report):
    return {int(line) for line in re.findall(r"^Can't read .* \(line ([0-9]+)\): ", report, re.MULTILINE)}


def check_order(values, *options):
    """Checks that the labels in `values` are read, and sort just as their values do."""
    readable = sorted(values, key=values.get)

    # They're in order whichever way round the copies stand.
    for shelf in readable, sorted(reversed(readable), key=values.get):
        code, report = run(shelf, *options)
        assert (code, report) == (0, f"{len(shelf):,} books, 0 unreadable, 0 moves.\n"), report[:1000]

    # No two that differ are taken for copies: with one of each in reverse, only one book can stay.
    distinct = [next(copies) for _, copies in itertools.groupby(readable, key=values.get)]
    summary = run(reversed(distinct), *options)[1].splitlines()[-1]
    assert summary == f"{len(distinct):,} books, 0 unreadable, {len(distinct) - 1:,} moves.", summary


short = {"A" + "".join(rest) for size in range(7) for rest in itertools.product(" .05Bv", repeat=size)}
scanned = sorted(damaged(damaged(SAMPLES)) | short)
labels = [label for label in scanned if "\r" not in label]
values = {label: value_of(label) for label in labels}
readable = [label for label in labels if values[label]]
unreadable = [label for label in labels if not values[label]]
assert len(readable) > 10_000 and len(unreadable) > 10_000, (len(readable), len(unreadable))

check_order({label: values[label] for label in readable})
check_order({label: values[label][:-1] for label in readable}, "--ignore-copy-numbers")

# All the others are reported.
code, report = run(unreadable)
reported = reported_lines(report)
guessed = [label for line, label in enumerate(unreadable, 1) if line not in reported]
assert (code, guessed) == (1, []), (code, guessed[:10])
assert run(unreadable, "--ignore-copy-numbers") == (code, report)

# None is printed like a readable label, so the report needn't count them among a landmark's look-alikes.
quoted = re.findall(r'^Can\'t read "(.*)" at position ', report, re.MULTILINE)
lookalikes = [label for label in quoted if value_of(label)]
assert (len(quoted), lookalikes) == (len(unreadable), []), lookalikes[:10]

# A stray CR cuts a label into lines, and each is judged by itself.
cut = [label for label in scanned if "\r" in label]
pieces = [piece for label in cut for piece in label.split("\r")]
expected = {line for line, piece in enumerate(pieces, 1) if piece.strip() and not value_of(piece)}
code, report = run(cut)
misjudged = [pieces[line - 1] for line in sorted(reported_lines(report) ^ expected)]
assert (code, misjudged) == (1, []), (code, misjudged[:10])
