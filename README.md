# See Other Side

A logic puzzle for the terminal. Cards lie in a ring, and each has a sentence on both faces about
the others. Only the upward faces count, and as dealt they're a paradox. Turn a few cards over, then
label every card true or false so that the table agrees with itself.

    stet build
    tmp/main                       # a random deal at level 1
    tmp/main --level 3 --deal 42   # the same level and number always give the same deal

Level 1 has four cards and one turn, and level 5 has eight cards and three. `tmp/main --deal 1` deals:

      A  blue  [  ?  ]  C is false.
                          other side: C and D are both false.
      B  blue  [  ?  ]  My neighbor A is true.
                          other side: C and D have the same label.
      C  red   [  ?  ]  My neighbor D is false.
                          other side: My neighbor B is true.
      D  red   [  ?  ]  A and B are both false.
                          other side: My neighbor A is false.

It then walks through the smallest circle of claims that makes this a paradox:

      Suppose A is true.
        A is true, so its claim holds. That makes C false.
        C is false, so its claim fails. That makes D true.
        With A true, D's claim fails, yet D is true. Contradiction!
      Suppose instead that A is false.
        ...

To win this one, type `turn A`, `label FFFT` and `check`, each on its own line. Or reason it out:
after `turn A`, `suppose A false` prints this, and then `keep` and `check` win.

    Supposing A false:
      With A false, B's claim fails, so B is false.
      With A and B false, D's claim holds, so D is true.
      With D true, C's claim fails, so C is false.
    Every card agrees. Type keep to use these labels.

| Type | To |
|-|-|
| `turn B` | turn a card over, or back again, which returns the turn |
| `true A C`, `false B`, `clear A` | label cards, or take their labels off |
| `label TFFT` | label every card at once, starting from A |
| `suppose A C true B false` | see what follows from those labels, ignoring the table's own and changing none |
| `keep` | put the latest supposition's labels, given and deduced, on their cards |
| `check` or `why` | win, or see the paradox or the labels that are wrong |
| `circles` | list the paradoxes shown in this deal, and whether each is standing or broken |
| `hint` | be told one move, and what to type for it, after the reason if it's a label |
| `undo` | take back the latest move that changed a face or a label, and repeat it to go further back |
| `undo B D` | take back just those cards' part of that move, unless that would go over the turn limit |
| `show`, `reset` | see the table again, or put it back as it was dealt |
| `new`, `new 3`, `new 3 42`, `next` | deal again, at a chosen level, by number, or a level higher |
| `help`, `quit` | list the commands, or stop |

## What's proved
The proofs start from a command that has been read, and stop before its reply is put into words.
They say nothing of a call that crashes or never ends, except where that's stated.

- A check wins exactly when every card has a label, and each label equals the truth of the card's
  upward sentence under those labels. No other command wins.
- A check finds a paradox exactly when no labeling works. The cards that it cites are on the table,
  they can't all be labeled consistently however the rest are labeled, and no smaller group is a
  contradiction. The paradox stays until one of them is turned over.
- If a check finds neither, some labeling of the cards on the table would work. It lists exactly the
  cards that have no label, or if all have one, exactly those whose labels are wrong.
- Every paradox gets its walk: finding and telling it always ends, and can't crash except by running
  out of memory or stack. Each step supposes a label that isn't yet known, or learns something new
  from one cited card and the steps before it: either from that card's label, or its label alone
  from a sentence that's already settled. Every branch ends at a cited card whose label is known
  and can't be right.
- No more cards are ever turned than the limit. `turn`, `true`, `false` and `clear` change just the
  cards that they name, `label` sets every label and turns nothing, and `reset` puts every card back
  with no label.
- A move is refused just when the deal is solved, it names a card that isn't on the table, it goes
  over the limit, `label` has the wrong number of marks, or `keep` has nothing to keep. A refused
  move changes nothing.
- A move that changes a card, and then `undo`, leave every face and label as they were before the
  move, with the earlier moves still there to take back. A command that changes no card isn't
  remembered, and nor is an `undo`. With no move left, the table is as dealt. A fresh deal has none.
- An `undo` that names cards gives them the faces and labels that they had before the latest move,
  and changes no other card. That move is forgotten just when nothing is left of it.
- An `undo` is refused just when the deal is solved or there's no move to take back, or it names
  cards and one isn't on the table, none has a part in the move, or it would go over the limit. A
  refused one changes nothing, and no `undo` changes the circles or the score's counts. One that
  turns a card leaves nothing to keep, and any other leaves the supposition as it was.
- `suppose`, `circles`, `check`, `hint`, `show` and `help` leave the cards and labels alone. Only
  `new` and `next` change a solved table. They start afresh with the dealer's cards for that level
  and number.
- There are no dead ends. Whatever has been played, one `turn`, one `label` and a `check` can win.
- A hint is a move that's allowed, and that sets one card as the deal's solution has it. It only
  says to check if that would win.
- A hint about a label always gets its reason. The earlier cards are labeled as the solution has
  them, and no labeling works with those labels and the one that the reason supposes. Its walk has
  the same guarantees as a paradox's.
- A supposition never rules out a labeling that works and fits what was supposed. Its steps are of
  the two kinds that a walk deduces by, and a contradiction is at a card whose label is known and
  can't be right. An accepted supposition is counted, and a refused one changes nothing.
- `keep` puts the latest supposition's labels on their cards, and changes no other card. There's
  nothing to keep in a fresh deal, or after a contradiction or an accepted `turn` or `reset`. If a
  supposition labels every card with no contradiction, then `keep` and `check` win.
- The list of circles starts with the opening's. Only a check adds to it, at the end, and only cards
  and faces that aren't there yet. A circle is standing exactly when each cited card shows the face
  that it had then. While any listed circle is standing, the table is a paradox.

## What's checked on every deal
Every deal starts in paradox, can be repaired within its turn limit, speaks only of cards on the
table, and has just one labeling that works on its repair's faces. The dealer searches at random, and
checks all four before it deals. It's proved that no deal gets past that check without them, and that
the check turns down no cards that have them, given such a repair.

## What's only tested
- Reading commands, all of the English, and printing it. A test plays 20 deals through the real
  `main`, knowing only the rows that it prints. It tries every layout, and every labeling of those
  that aren't paradoxes. It has to understand each word of a sentence, "neighbor" included, and it
  checks each quote, each line of each walk, and each list of cards.
- The order of a supposition's steps, that each gives all that it forces, and that it only stops when
  nothing more follows. The same test player works out the replies to `suppose` and `keep` on every
  layout of 15 deals, to `circles` on every layout of 20, and each label's reason in 60.
- Which reason a refused `undo` gives. The test player also checks the reply to each `undo` in 600
  random commands on each of 20 deals.
 one version to the next. Deal 42 of each level is
  written out in src/dealer.tests, and test/deals.sh has checksums for the tables of 1,000 deals.
- The dealer finishes without a crash, which usually takes under a tenth of a second at level 5.
- A deal has exactly one solution, which takes every turn. It opens with a circle of two to four
  cards, and no paradox that you can reach in it cites more than five.
- Typing what the hints say wins, whatever was played before, and a win counts the checks,
  suppositions and hints that were used.
- A walk is as short as the kinds of step that it uses allow. A hint's reason, ties included, is
  compared with the test player's own search. A paradox's walk has only a few examples.
