# Reviews

## 2027-01-07, of commit 7bb087a
No bug was found.

### What was tried
- A separate model of the game, which reads only the printed English, played about 563,000 random
  commands on 300 deals of each level, with deals 0 and 4294967295 among them. That took in every
  move, whole and partial `undo`, `suppose` and `keep`, `check`, `circles`, hints up to the win, and
  the solved table. Every reply matched, and every step of every walk followed. Each hint's reason
  was a shortest one, as was each of a sample of the paradoxes' walks.
- Each of 10,000 deals opened with a circle of two to four cards and a walk of at most 12 steps, and
  had one solution, which took every turn. The slowest was dealt in 0.3 seconds.
- The spec's 7 examples and the ticket's 6 cases match byte for byte.
- Odd input: a byte-order mark, CRLF, no last newline, bad UTF-8, NUL, numbers and options out of
  range, input that's closed or a folder, a full disk, Ctrl-D at a terminal, and the game piped into
  itself.
- Large input: 20 MB of random bytes, an `undo` line of 50 MB, and 500,000 moves that were all taken
  back. The last two took about a second each.

### For the owner to decide
These are as README.md or NOTES.md describes them, but each could hurt a player.

1. `new` and `next` drop an unsolved deal's work without asking, and it can't be had back. With
   `--deal 1`, type `turn A`, `label FFFT`, `next` and `undo`. The reply is "Nothing to undo."
2. A word that's spelled with cards' letters is read as those cards, now by `undo` too. With
   `--level 5 --deal 1`, type `label TTTTTTTT` and `undo each`. It takes back just A, C, E and H,
   and there's no redo.
3. An `undo` that would go over the turn limit is refused, which is the open question in NOTES.md.
   With `--deal 1`, type `turn A`, `turn A B` and `undo A`. The reply ends "Turned so far: B. Turn a
   card again to put it back." If you do that, `turn B` is a new move, so `undo A` now says "Nothing
   to undo for A in the latest move." What works instead is `undo`, or `undo B` and then `undo A`,
   and the reply mentions neither.
