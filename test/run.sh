#!/bin/sh
# Plays the built program, $PROGRAM. It runs in an empty folder.
set -eu

expect_text() {
  grep -qF -- "$1" out || { echo "expected '$1', but got: $(tail -n 40 out)"; exit 1; }
}

"$PROGRAM" --help > out
expect_text usage

printf 'check\nturn a\ncheck\nquit\n' | "$PROGRAM" --deal 1 > out
expect_text 'Paradox! A, B, C and D'
expect_text 'No paradox now!'
expect_text 'Goodbye.'
