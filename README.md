# See Other Side

See Other Side is a logic puzzle for the terminal, for anyone who likes to reason about liars and
paradoxes. Cards lie in a ring, and each has a sentence on both faces that makes a claim about the
cards. Only the upward faces count, and as they're dealt, they're a paradox: however you label the
cards true or false, some label is wrong.

Your job is to turn over a limited number of cards, and then label every card so that each one
labeled true tells the truth and each one labeled false lies. Every deal has exactly one solution,
which takes all of its turns. Level 1 has four cards and one turn, and level 5 has eight and three.

## Playing a deal
Build the game, and start deal 1 of level 1:

    stet build
    tmp/main --level 1 --deal 1

The same level and number always give the same deal. Without the options, you get a random deal at
level 1. This one lays out these cards, where `?` means that a card has no label yet:

      A  blue  [  ?  ]  C is false.
                          other side: C and D are both false.
      B  blue  [  ?  ]  My neighbor A is true.
                          other side: C and D have the same label.
      C  red   [  ?  ]  My neighbor D is false.
                          other side: My neighbor B is true.
      D  red   [  ?  ]  A and B are both false.
                          other side: My neighbor A is false.

The game then names a *circle*, which is a smallest group of cards that can't all be labeled rightly,
and gives a *walk*, which is the argument that shows why. Here the circle is all four cards, and the
walk begins like this:

      Suppose A is true.
        A is true, so its claim holds. That makes C false.
        C is false, so its claim fails. That makes D true.
        With A true, D's claim fails, yet D is true. Contradiction!
      Suppose instead that A is false.

At least one card of the circle has to be turned, so type `turn A`. Then try out a label by typing
`suppose A false`, and the game works out what follows:

    Supposing A false:
      With A false, B's claim fails, so B is false.
      With A and B false, D's claim holds, so D is true.
      With D true, C's claim fails, so C is false.
    Every card agrees. Type keep to use these labels.

Type `keep` to put those labels on the cards, or give them yourself with `label FFFT`. Then type
`check`:

    The table agrees with itself.
    You win, with 1 check, 1 supposition and no hints!
    Type next for level 2, or new for another like this.

## Commands
| Type | To |
|-|-|
| `turn B` | turn a card over, or back again, which returns the turn |
| `true A C`, `false B`, `clear A` | label cards, or take their labels off |
| `label TFFT` | label every card at once, starting from A |
| `suppose A C true B false` | see what follows from those labels, ignoring the table's own and changing none |
| `keep` | put the latest supposition's labels, given and deduced, on their cards |
| `check` or `why` | win, or see the paradox, or else the cards with no label, or else the wrong labels |
| `circles` | list the paradoxes shown in this deal, and whether each is standing or broken |
| `hint` | be told one move toward the solution, and what to type for it, after the reason if it's a label |
| `undo` | take back the latest move, and repeat it to go back as far as the table that was dealt |
| `undo B D` | give just those cards the faces and labels that they had before the latest move |
| `show`, `reset` | see the table again, or put it back as it was dealt |
| `new`, `new 3`, `new 3 42`, `next` | deal again, at a chosen level, by number, or a level higher |
| `help`, `quit` | list the commands, or stop |

`new` and `next` deal without asking, even if you haven't won. Your work on the old deal is gone, and
`undo` can't bring it back.

Cards' letters may run together, but **three or more only in alphabetical order, with none
repeated.** So `true abd` names three cards, while `each`, `bad`, `face` or `add` makes the whole
line a mistake in typing, and nothing changes. Two letters may run together in any order, and
separate words may name cards in any order, or twice. The game can't always tell a word from
letters: one such as `ace` or `be` is still read as cards. The rule doesn't apply to `label`'s marks.

In `circles`, a circle is "standing" while its cards show the faces that they had when it was
listed, and "broken" means only that one of them now shows its other face. The same cards may still
contradict one another, so use `check` to find out. A card's two faces may even mean the same, as B's
do in deal 22 of level 1, and then turning it mends nothing.

## What's proved
`stet prove` proves these for every deal and any play. The proofs start from a command that has been
read, stop before its reply is put into words, and don't in general rule out a crash or a hang.

- **Winning.** A check wins exactly when every card has the right label, and nothing else wins. Any
  other check picks out just what's in the way. Whatever you've played, you can still win.
- **Paradoxes.** A circle's cards really can't all be labeled rightly, and no smaller group would do.
  Every paradox gets a walk in which each step follows. While a listed circle is standing, the table
  is a paradox.
- **Moves.** You never have more cards turned than the limit. A command is refused only when the
  rules say so, and then it changes nothing. Any other changes just the cards that it should.
- **Undo.** An `undo` puts back the faces and labels from before the latest move, and one that names
  cards changes no others. If it would go over the limit, the `undo` that's advised instead works.
- **Suppositions and hints.** Neither a supposition nor a hint's reason rules out labels that work
  and fit what was supposed. If every card agrees with a supposition, `keep` and `check` win. A
  hint's move is allowed, and sets a card as the solution has it.

## What's checked on every deal
The dealer searches at random, and then checks what it found: the cards speak only of one another and
start in paradox, the solution works within the turn limit, and no other labels work on its faces.
It's proved that this check is right, and that no deal can skip it.

## What's only tested
`stet test --scripts` tests these, partly with a player who knows only the English that the game
prints, and works out for itself what the replies should be.

- **Words.** What you type is read rightly, and the English means what the game takes it to mean. A
  refusal gives the right reason, and the commands in hints and advice can be typed back.
- **Deals.** The dealer finds a deal of the right size for its level, with only small circles and
  just one solution, which takes every turn. Deals stay the same from one version to the next.
- **Explanations.** Following the hints wins. A supposition shows all of its steps, in order, until
  nothing more follows. A walk is as short as it can be, which is tried on many hints but only a few
  paradoxes.
