# Reviews

## 2027-01-07, of commit 7bb087a
No bug was found.

### What was tried
- A separate model of the game, which reads only the printed English, played about 563,000 random
  commands on 300 deals of each level, with deals 0 and 4294967295 among them. That took in every
  move, whole and partial `undo`, `suppose` and `keep`, `check`, `circles`, hints up to the win, and
  the solved table. Every reply matched, and every step of every walk followed. Each hint's reason
  was a shortest one, as was each of a sample of the paradoxes' walks.
- Each of 10,000 deals opened with a circle of two to four cards and a walk of at most 12 steps, and
  had one solution, which took every turn. The slowest was dealt in 0.3 seconds.
- The spec's 7 examples and the ticket's 6 cases match byte for byte.
- Odd input: a byte-order mark, CRLF, no last newline, bad UTF-8, NUL, numbers and options out of
  range, input that's closed or a folder, a full disk, Ctrl-D at a terminal, and the game piped into
  itself.
- Large input: 20 MB of random bytes, an `undo` line of 50 MB, and 500,000 moves that were all taken
  back. The last two took about a second each.

### For the owner to decide
These are as README.md or NOTES.md describes them, but each could hurt a player.

1. `new` and `next` drop an unsolved deal's work without asking, and it can't be had back. With
   `--deal 1`, type `turn A`, `label FFFT`, `next` and `undo`. The reply is "Nothing to undo."
2. A word that's spelled with cards' letters is read as those cards, now by `undo` too. With
   `--level 5 --deal 1`, type `label TTTTTTTT` and `undo each`. It takes back just A, C, E and H,
   and there's no redo.
3. An `undo` that would go over the turn limit is refused, which is the open question in NOTES.md.
   With `--deal 1`, type `turn A`, `turn A B` and `undo A`. The reply ends "Turned so far: B. Turn a
   card again to put it back." If you do that, `turn B` is a new move, so `undo A` now says "Nothing
   to undo for A in the latest move." What works instead is `undo`, or `undo B` and then `undo A`,
   and the reply mentions neither.

## 2027-01-07, a second look, of commit 7954882
No bug was found. The code is the same as in the review above, so this one looked elsewhere.

### What was tried
- Every deal that can come up at random: numbers 0 to 99,999 at each level, 500,000 in all, judged
  from the printed English. None crashed or hung. Each had its level's cards and turns, and exactly
  one solution, which took every turn. Each opened with a real, smallest circle of two to four cards
  and a walk of at most 12 steps, and no layout in reach needed a circle of more than five.
- The deals' variety. Each seat is turned in the solution about equally often, and only two tables
  were the same, level 1's 17935 and 88091.
- Passing a deal on. 440 deals that `new` and `next` drew in the middle of play came out the same
  from `--level` and `--deal` in a fresh process. `--deal` and `new` agree on numbers such as `042`,
  `+42`, `0x2a` and 2^64 + 42.
- Live play to a win, waiting for each reply, over a terminal, a pipe and a socket, and a terminal
  and a pipe that don't block. That took in lines sent in pieces, suspending and resuming, a resize
  signal, a slow reader and an interrupt. No reply was lost or held back, and waiting used no CPU.
- A `check` on every turned layout of 2,000 deals, 60,000 in all, to find the longest walks, and
  each deal's first hint about a label. No line was wider than 80 columns.
- One sitting of 60,000 deals, with some play on each, stayed under 20 MB.
- Near misses in typing, such as `undo 2`, `undo all`, `clear all`, `reset A`, `true A false B`,
  `suppose A not true`, an arrow key and a Cyrillic letter. Each was refused.

### For the owner to decide
Neither breaks a stated rule. The three cases above still stand.

1. A card's two faces can mean the same, so turning it spends a turn and mends nothing. There's such
   a card in 2,946 of level 1's 100,000 deals, in 687 of level 2's, and in none of the others'. With
   `--deal 22`, B says "C and D have different labels" and "Exactly one red card is true", and the
   red cards are C and D. After `turn B`, `circles` says "B, C and D, as dealt: broken.", yet `check`
   cites the same cards with the same walk. It may be a fair decoy, and ruling it out would change
   deals that rule 9 in NOTES.md says never change.
2. A later paradox's walk has no limit, as NOTES.md says, and can be far from the spec's "small".
   With `--level 4 --deal 59788`, type `turn F G` and `check`. The reply is 59 lines, with 38 steps
   and suppositions three deep, so on a 24-row terminal the claims scroll out of sight. That was the
   longest of the 60,000 checks. An earlier ticket settled that walks keep their sizes, so this only
   records how long they get.
