#!/bin/sh
# A level and a number always give the same deal, so that players can pass one on. This pins the
# printed tables of 1,000 deals. Only renew a checksum for a change of wording, and never along with
# a change to the dealer, or to the searches that it calls.
set -eu

# Deals the level's numbers from 0 to $2, the largest random number and the largest of all.
expect_tables() {
  for number in $(seq 0 "$2") 99999 4294967295; do echo "new $1 $number"; done |
    "$PROGRAM" --level 1 --deal 0 > out
  sum=$(grep -E '^Level |^  [A-H]  |other side: ' out | cksum)
  [ "$sum" = "$3" ] || { echo "level $1's deals have changed: their checksum is $sum"; exit 1; }
}

expect_tables 1 297 '2468091228 144782'
expect_tables 2 297 '1251528143 176017'
expect_tables 3 197 '555160868 138235'
expect_tables 4 97 '165858596 79164'
expect_tables 5 97 '3550544895 89341'
