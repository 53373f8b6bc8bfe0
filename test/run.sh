#!/bin/sh
# Tests the output and exit codes of the built program, $PROGRAM. It runs in an empty folder.
set -eu

# Runs a command, saves what it prints in the files out and err, and checks its exit code.
expect_exit() {
  expected_code=$1
  shift
  code=0
  "$@" > out 2> err || code=$?
  if [ "$code" != "$expected_code" ]; then
    echo "$*: expected exit code $expected_code, but got $code: $(cat err)"
    exit 1
  fi
}

expect_text() {
  grep -qF -- "$2" "$1" || { echo "expected '$2' in $1, but got: $(cat "$1")"; exit 1; }
}

printf 'QA76 .B4\nQA9\nQA76 .B35\n' > in
cat > expected <<'END'
1. Move QA76 .B4 from position 1 to 3, just after QA76 .B35. Find it at the left end.
3 books, 0 unreadable, 1 move.
END
expect_exit 0 "$PROGRAM" in
diff expected out

echo 'QA76 .B' > smudged
expect_exit 1 "$PROGRAM" < smudged
expect_text out "Can't read \"QA76 .B\" at position 1"

if [ -w /dev/full ]; then
  expect_exit 3 sh -c '"$PROGRAM" in > /dev/full'
  expect_text err 'the output is incomplete'
  expect_exit 101 sh -c '"$PROGRAM" --help > /dev/full'
fi

expect_exit 2 "$PROGRAM" missing
expect_text err 'no such file or folder'

expect_exit 0 "$PROGRAM" --help
expect_text out usage
