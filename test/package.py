#!/usr/bin/env python3
# Adds the library to a new project, by the steps in README.md, and runs programs there.
import re
import subprocess
from pathlib import Path

PROJECT = Path(__file__).resolve().parent.parent
README = (PROJECT / "README.md").read_text()

CALLER = """\
import town/shelf
import town/shelf/call_number { CallNumber, parse }

fn labels_of(texts: [Str]) -> List<CallNumber?> {
  texts.map(text => some(parse(text)) catch _ { none })
}

fn main() {
  Console.print("{parse("QA76 .B35") < parse("QA76 .B4")}")
  _ = parse("smudge") catch reason { Console.print(reason.message) }
  for move in shelf.plan(labels_of(["QA100", "QA9", "smudge", "QA76"])) {
    var books = [0, 1, 2, 3]
    move.make(edit books)
    Console.print("{move.from} to {move.to}, {move.found is :at_left_end}, {books}")
  }

  copies = labels_of(["QA76 c.2", "QA76 c.1"])
  Console.print("{shelf.plan(copies).size} or {shelf.plan_ignoring_copy_numbers(copies).size}")
  Console.print("{parse("QA76 c.2").without_copy_number()}")
}
"""


def blocks(language):
    found = re.findall(rf"^```{language}\n(.*?)^```$", README, re.MULTILINE | re.DOTALL)
    assert found, f"README.md has no {language} block"
    return found


def shell(commands):
    run = subprocess.run(["sh", "-ec", commands], capture_output=True, text=True)
    assert run.returncode == 0, (commands, run.stdout, run.stderr)
    return run.stdout


def output_of(program):
    Path("catalog/src/main.stet").write_text(program)
    return shell("cd catalog; stet run src/main.stet")


# The steps start beside this project, and make one named catalog. It's given no grants.
Path("shelf-order").symlink_to(PROJECT)
[steps] = blocks("sh")
shell(steps)

outputs = [output_of(example) for example in blocks("stet")]
assert outputs == blocks("text"), outputs

output = output_of(CALLER)
assert output == "true\nit doesn't start with capital letters\n0 to 3, true, [1, 2, 3, 0]\n1 or 0\nQA76\n", output
