#!/usr/bin/env python3
# Adds the library to a new project, as a user would, and runs programs there.
import subprocess
from pathlib import Path

PROJECT = Path(__file__).resolve().parent.parent

CALLER = """\
import town/shelf
import town/shelf/call_number { CallNumber, parse }

fn labels_of(texts: [Str]) -> List<CallNumber?> {
  texts.map(text => some(parse(text)) catch _ { none })
}

fn main() {
  Console.print("{parse("QA76 .B35") < parse("QA76 .B4")}")
  _ = parse("smudge") catch reason { Console.print(reason.message) }
  for move in shelf.plan(labels_of(["QA100", "QA9", "smudge", "QA76"])) {
    Console.print("{move.from} to {move.to}, {move.found is :at_left_end}")
  }

  copies = labels_of(["QA76 c.2", "QA76 c.1"])
  Console.print("{shelf.plan(copies).size} or {shelf.plan_ignoring_copy_numbers(copies).size}")
  Console.print("{parse("QA76 c.2").without_copy_number()}")
}
"""


def stet(*arguments):
    run = subprocess.run(["stet", *arguments], cwd="caller", capture_output=True, text=True)
    assert run.returncode == 0, (arguments, run.stdout, run.stderr)
    return run.stdout


def output_of(program):
    Path("caller/src/main.stet").write_text(program)
    return stet("run", "src/main.stet")


Path("caller").mkdir()
stet("new", ".", "tool", "empty")
stet("add", PROJECT, "town/shelf")

output = output_of(CALLER)
assert output == "true\nit doesn't start with capital letters\n0 to 3, true\n1 or 0\nQA76\n", output
