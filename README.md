# See Other Side

A logic puzzle for the terminal. Cards lie in a ring, and each has a sentence on both faces about
the others. Only the upward faces count, and as dealt they're a paradox. Turn a few cards over, then
label every card true or false so that the table agrees with itself.

    stet build
    tmp/main                       # a random deal at level 1
    tmp/main --level 3 --deal 42   # the same level and number always give the same deal

Level 1 has four cards and one turn, and level 5 has eight cards and three. `tmp/main --deal 1` deals:

      A  blue  [  ?  ]  C is false.
                          other side: C and D are both false.
      B  blue  [  ?  ]  My neighbor A is true.
                          other side: C and D have the same label.
      C  red   [  ?  ]  My neighbor D is false.
                          other side: My neighbor B is true.
      D  red   [  ?  ]  A and B are both false.
                          other side: My neighbor A is false.

It then walks through the smallest circle of claims that makes this a paradox:

      Suppose A is true.
        A is true, so its claim holds. That makes C false.
        C is false, so its claim fails. That makes D true.
        With A true, D's claim fails, yet D is true. Contradiction!
      Suppose instead that A is false.
        ...

To win this one, type `turn A`, `label FFFT` and `check`, each on its own line.

| Type | To |
|-|-|
| `turn B` | turn a card over, or back again, which returns the turn |
| `true A C`, `false B`, `clear A` | label cards, or take their labels off |
| `label TFFT` | label every card at once, starting from A |
| `check` or `why` | win, or see the paradox or the labels that are wrong |
| `hint` | be told one move |
| `show`, `reset` | see the table again, or put it back as it was dealt |
| `new`, `new 3`, `new 3 42`, `next` | deal again, at a chosen level, by number, or a level higher |
| `help`, `quit` | list the commands, or stop |

## What's proved
- A check finds a win exactly when every card has a label, and each label equals the truth of the
  card's upward sentence under those labels.
- A check finds a paradox exactly when no labeling works. The cards that it cites can't all be
  labeled consistently, however the rest are labeled, and no smaller group is a contradiction.
- Each step of the walk follows from one cited card and the steps before it, and every branch ends
  in a contradiction.
- No more cards are ever turned than the limit. Until a deal is solved, a turn or a label changes
  just the cards that it names, and it's refused only for a card that isn't on the table or for going
  over the limit. A refused move changes nothing.

## What's checked on every deal
Every deal starts in paradox, and can be repaired within its turn limit. The dealer searches at
random, and checks both before it deals. It's proved that no deal gets past that check without them.

## What's only tested
- Reading commands, and all of the English. A test reads only the printed words, tries every allowed
  layout of some deals, follows each walk line by line, and compares its verdicts with the game's.
- The dealer finishes, which takes about a tenth of a second at level 5.
- A deal has exactly one solution, which takes every turn, and no paradox that you can reach in it
  cites more than five cards.
- Following the hints wins.
