#!/bin/sh
# Plays the built program, $PROGRAM. It runs in an empty folder.
set -eu

expect_text() {
  grep -qF -- "$1" out || { echo "expected '$1', but got: $(tail -n 40 out)"; exit 1; }
}

"$PROGRAM" --help > out
expect_text usage

printf 'check\nturn a\ncheck\nquit\n' | "$PROGRAM" --deal 1 > out
expect_text 'Paradox! A, B, C and D'
expect_text 'No paradox now!'
expect_text 'Goodbye.'

printf 'turn a\nlabel ffft\ncheck\n' | "$PROGRAM" --deal 1 > out
expect_text 'You win, with 1 check and no hints!'

# The README's example.
printf 'turn a\nsuppose a false\nkeep\ncheck\ncircles\n' | "$PROGRAM" --deal 1 > out
expect_text 'You win, with 1 check, 1 supposition and no hints!'
expect_text 'A, B, C and D, as dealt: broken.'

# The largest search for a reason is A's at level 5.
printf 'turn d e f\nhint\n' | "$PROGRAM" --level 5 --deal 234 > out
expect_text 'Hint: A is true.'

# The dealer searches at random, so see that it finishes for many deals, and at the largest number.
for level in 1 2 3 4 5; do
  for number in $(seq 0 38) 4294967295; do echo "new $level $number"; done
done | "$PROGRAM" > out
[ "$(grep -c '^Paradox! ' out)" = 201 ] || { echo "a deal didn't open in paradox"; exit 1; }

# A line has no limit on its length.
{ printf 'turn '; head -c 10000000 /dev/zero | tr '\0' a; echo; } | "$PROGRAM" > out
expect_text 'Name the cards by their letters'
{ printf 'turn '; yes 'a aa' | head -n 2000000 | tr '\n' ' '; echo; } | "$PROGRAM" > out
expect_text 'Cards turned: 1 of 1.'
{ printf 'suppose '; yes 'a c are true b false' | head -n 500000 | tr '\n' ' '; echo; } |
  "$PROGRAM" > out
expect_text 'Supposing A and C true and B false:'

# Nor has the number of moves that can be taken back.
{ yes 'turn a' | head -n 100001; yes undo | head -n 100002; } | "$PROGRAM" | tail -n 13 > out
expect_text 'Cards turned: 0 of 1.'
expect_text 'Nothing to undo.'
