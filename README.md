# See Other Side

A logic puzzle for the terminal. Cards lie in a ring, and each has a sentence on both faces about
the others. Only the upward faces count, and as dealt they're a paradox. Turn a few cards over, then
label every card true or false so that the table agrees with itself.

    stet build
    tmp/main                       # a random deal at level 1
    tmp/main --level 3 --deal 42   # the same level and number always give the same deal

Level 1 has four cards and one turn, and level 5 has eight cards and three. `tmp/main --deal 1` deals:

      A  blue  [  ?  ]  C is false.
                          other side: C and D are both false.
      B  blue  [  ?  ]  My neighbor A is true.
                          other side: C and D have the same label.
      C  red   [  ?  ]  My neighbor D is false.
                          other side: My neighbor B is true.
      D  red   [  ?  ]  A and B are both false.
                          other side: My neighbor A is false.

It then walks through the smallest circle of claims that makes this a paradox:

      Suppose A is true.
        A is true, so its claim holds. That makes C false.
        C is false, so its claim fails. That makes D true.
        With A true, D's claim fails, yet D is true. Contradiction!
      Suppose instead that A is false.
        ...

To win this one, type `turn A`, `label FFFT` and `check`, each on its own line. Or reason it out:
after `turn A`, `suppose A false` prints this, and then `keep` and `check` win.

    Supposing A false:
      With A false, B's claim fails, so B is false.
      With A and B false, D's claim holds, so D is true.
      With D true, C's claim fails, so C is false.
    Every card agrees. Type keep to use these labels.

| Type | To |
|-|-|
| `turn B` | turn a card over, or back again, which returns the turn |
| `true A C`, `false B`, `clear A` | label cards, or take their labels off |
| `label TFFT` | label every card at once, starting from A |
| `suppose A C true B false` | see what follows from those labels, ignoring the table's own and changing none |
| `keep` | put the latest supposition's labels, given and deduced, on their cards |
| `check` or `why` | win, or see the paradox or the labels that are wrong |
| `circles` | list the paradoxes shown in this deal, and whether each is standing or broken |
| `hint` | be told one move, and what to type for it, after the reason if it's a label |
| `undo` | take back the latest move that changed a face or a label, and repeat it to go further back |
| `undo B D` | take back just those cards' part of that move, or if that would go over the turn limit, be told an `undo` that fits |
| `show`, `reset` | see the table again, or put it back as it was dealt |
| `new`, `new 3`, `new 3 42`, `next` | deal again, at a chosen level, by number, or a level higher |
| `help`, `quit` | list the commands, or stop |

Cards' letters may run together, but **three or more only in alphabetical order, with none
repeated.** So `true abd` names three cards, while `each`, `bad`, `face` or `add` makes the whole
line a mistake in typing, and nothing changes. Two letters may run together in any order, and
separate words may name cards in any order, or twice. The game can't always tell a word from
letters: one such as `ace` or `be` is still read as cards. The rule doesn't apply to `label`'s marks.

In `circles`, "broken" means only that a cited card now shows its other face. The same cards may
still contradict one another, so use `check` to find out.

## What's proved
The proofs start from a command that has been read, and stop before its reply is put into words.
They say nothing of a call that crashes or never ends, except where that's stated.

A labeling *works* if every card has a label, and each label equals the truth of the card's upward
sentence under those labels. A *circle* is the group of cards that a paradox is blamed on, and its
*walk* is the argument that's printed for it. A *move* is a `turn`, `true`, `false`, `clear`,
`label`, `keep` or `reset`.

### Winning and checking
- A check wins exactly when your labeling works. No other command wins.
- There are no dead ends. Whatever has been played, at most one `turn`, then a `label` and a `check`,
  can win.
- A check finds a paradox exactly when no labeling works. The circle's cards are on the table, and
  can't all agree with their labels, however the rest are labeled. No smaller group would do. The
  paradox stays until one of them is turned over.
- A check that finds no win and no paradox lists exactly the cards that have no label. If all have
  one, it lists exactly those whose labels are wrong.
- Every paradox gets its walk. Finding and telling it always ends, and can't crash except by running
  out of memory or stack.
- Each step of a walk supposes a label that isn't yet known, or deduces something new from one card
  of the circle and the steps before it. It either takes the card's label and says what that forces,
  or labels a card whose sentence is already settled. Every branch ends at a card of the circle whose
  label is known and can't be right.
- The list of circles starts with the opening's. Only a check adds to it, at the end, and never the
  same cards with the same faces twice.
- A circle is standing exactly when its cards show the faces that they had when it was listed. While
  any is standing, the table is a paradox.

### Moves
- No more cards are ever turned than the deal's limit.
- `turn`, `true`, `false` and `clear` change just the cards that they name. `label` sets every label
  and turns nothing, and `reset` puts every card back with no label.
- A move is refused just when the deal is solved, it names a card that isn't on the table, it goes
  over the limit, `label` has the wrong number of marks, or `keep` has nothing to keep.
- A move, an `undo` or a `suppose` that's refused changes nothing.
- `suppose`, `circles`, `check`, `hint`, `show` and `help` leave the cards and labels alone.
- Only `new` and `next` change a solved table. They start afresh, with nothing to keep or undo, and
  with the dealer's cards for that level and number.

### Undo
- `undo` puts every face and label back as it was before the latest move that changed one. Repeat
  it, and you go back through the earlier moves, as far as the table that was dealt. An `undo` can't
  itself be taken back.
- `undo B D` does that for just those cards, and changes no other. The rest of the move can still be
  taken back, and once none of it is left, the move before it is next.
- An `undo` is refused just when the deal is solved or there's no move to take back. One that names
  cards is also refused if one isn't on the table, if the move has nothing left to take back for any
  of them, or if it would go over the limit.
- An `undo` that would go over the limit is answered with the number of cards that would lie turned,
  and with another `undo`. That one is of just the named cards and those that lie turned now but
  didn't before the latest move. It's accepted, and gives each named card the face and label that it
  had before that move. Printing it so that it can be typed back is only tested.
- An `undo` never changes the list of circles, or the counts of checks, suppositions and hints.

### Suppositions and hints
- A supposition never rules out a labeling that works and fits what was supposed. If it ends in a
  contradiction, that's at a card whose label is known and can't be right. Each supposition that
  isn't refused is counted.
- Each step of a supposition, taken by itself, is a deduction of the kind that a walk makes. That
  the steps lead from what you supposed to the conclusion, with none left out, is only tested.
- `keep` puts the latest supposition's labels on their cards, and changes no other card. If a
  supposition labels every card with no contradiction, then `keep` and `check` win.
- There's nothing to keep after a supposition that ends in a contradiction, after a `turn` or `reset`
  that's accepted, or after an `undo` that turns a card. Any other `undo` leaves the supposition to
  be kept.
- A hint is a move that's allowed, and that sets one card as the deal's solution has it. It only
  says to check if that would win.
- A hint about a label always gets its reason. The cards with earlier letters are labeled as the
  solution has them, and no labeling works with those labels and the one that the reason supposes.
  Its walk has the same guarantees as a paradox's.

## What's checked on every deal
The dealer searches at random for cards and a solution, and deals them only if:

- the cards start in paradox,
- they speak only of cards on the table,
- the solution works, within the turn limit, and
- no other labeling works on the solution's faces.

It's proved that this check passes exactly when all four are so, and that no deal can skip it.

## What's only tested
- Reading commands, all of the English, and printing it. A test player plays 20 deals through the
  real `main`, knowing only the rows that it prints. It tries every layout, and every labeling of
  those that aren't paradoxes. It has to understand each word of a sentence, "neighbor" included, and
  it checks each quote, each line of each walk, and each list of cards.
- Which words name cards, and that a mistyped line changes nothing. Every word of up to four cards'
  letters is tried with each command that names cards, as are random lines of longer ones.
- That a supposition's steps are all there and in order, that each gives all that it forces, and that
  it only stops when nothing more follows. The same test player works out the replies to `suppose`
  and `keep` on every layout of 15 deals, to `circles` on every layout of 20, and each label's reason
  in 60.
- Which reason is given when a command is refused. The test player also checks the reply to each
  `undo` in 600 random commands on each of 20 deals. Another test tries an `undo` of every set of
  cards after each of 100 random commands at each level, and types in any `undo` that's advised.
- Each level has the right number of cards and the right turn limit.
- A level and a number give the same deal from one version to the next. Deal 42 of each level is
  written out in src/dealer.tests, and test/deals.sh has checksums for the tables of 1,000 deals.
- The dealer finds a deal without a crash, which usually takes under a tenth of a second at level 5.
- A deal has exactly one solution, which takes every turn. It opens with a circle of two to four
  cards, and no circle that you can reach in it has more than five.
- Typing what the hints say wins, whatever was played before, and a win counts the checks,
  suppositions and hints that were used.
- A walk is as short as the kinds of step that it uses allow. A hint's reason, ties included, is
  compared with the test player's own search. A paradox's walk has only a few examples.
