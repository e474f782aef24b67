# Notes

## Open questions about the spec
None.

## Rules that must always hold
1. I win only when every card has a label, and each label equals the truth of the card's upward
   sentence under those labels. When that's so, I'm never refused the win.
2. Every deal starts in paradox: no way of labeling it works until I turn a card.
3. Every deal can be repaired within its turn limit.
4. I can never have more cards turned than the limit, and a command that's refused or mistyped
   changes nothing.
5. The cards cited as a contradiction really can't all be labeled consistently, however the other
   cards are labeled, and no smaller group would do.
6. Every paradox gets its walk, and each step of it follows from the steps before it.
7. A sentence means what its words say, and speaks only of cards on the table.
8. A move changes only the cards that it names, which for `keep` are those that the supposition
   labeled. No play leads to a dead end.
9. A level and a number always give the same deal, in later versions too, so I can pass one on.
10. A supposition or a hint's reason never rules out a labeling that works and fits what was supposed.
11. After "Every card agrees", `keep` and `check` win.
12. While any listed circle is standing, the table is a paradox.
13. Every hint about a label gives its reason, so only one labeling works on the faces that the hints
    lead to.
14. A move and then `undo` leave every face and label as they were before the move.
15. An `undo` that names cards changes no other card.
16. An `undo` that would go over the turn limit is refused whole, and I'm told how many cards would
    lie turned and which `undo` to type instead. That one is accepted, and gives each card that I
    named the face and label that it had before the latest move. It lists, once each and by letter,
    the cards that I named and those that lie turned now but didn't before that move, even where
    fewer would do.

## Other rules

### Typing and refusals
- Case doesn't matter, a comma counts as a space, "and" between cards is skipped, and a card that's
  named twice counts once. So `undo ,` is `undo`, but `undo and` is a mistake in typing.
- `flip` is `turn`, `?` is `help`, and `exit` and `q` are `quit`.
- `suppose` takes groups of cards, each followed by `true` or `false`, and skips "is", "are" and
  "and". Anything else is a mistake in typing, as is a card with both labels.
- A command is refused for the first of these reasons that applies:
  1. It's mistyped. A letter after H, or a word that breaks README.md's rule on running letters
     together, gets the command's usual reply for mistyped cards.
  2. The deal is solved, and the command isn't `circles`, `show`, `new`, `next`, `help` or `quit`.
  3. It names a card that isn't on the table.
  4. It can't be done: `label` has the wrong number of marks, there's nothing to keep or to undo, or
     too many cards would lie turned.

### Cards and moves
- A sentence that counts a color's true cards counts the card that it's on, if that has the color.
- A card keeps its color and its label when it's turned.
- Cards that are named in one `turn` go over together, so turning one back pays for turning another.
- A supposition can be kept any number of times, unless it ended in a contradiction. It lasts until
  the next accepted `suppose`, `turn` or `reset` (even if the faces end up the same), an `undo` that
  turns a card, or a new deal.
- For `undo`, a move is a `turn`, `true`, `false`, `clear`, `label`, `keep` or `reset` that changed a
  face or a label. An `undo` isn't a move, and there's no redo.
- After `undo B D`, what's left of the latest move is still the latest, until nothing is. A named
  card with no part in what's left stays as it is, and if none has a part, the reply names them all.

### Explanations
- A paradox is explained at the deal and on `check`, and isn't announced after a turn.
- A circle may argue about the label of a card that it doesn't cite, but never uses that card's sentence.
- A deal opens with a circle of two to four cards, and a walk of at most 12 steps. A later circle has
  up to five cards, and its walk has no limit.
- A deduction uses one card: its known label gives all that it forces, or its settled sentence gives
  it its label. A walk may also suppose a label that isn't known, and is as short as those steps allow.
- A supposition ends at the first card, by letter, whose known label can't be right. Otherwise the
  first card that teaches something makes one deduction, and it looks again from A. It supposes
  nothing further.
- A hint's reason is a walk from the other label, with ties as in other walks. It may use any upward
  face, and the labels of all the earlier cards, which it lists even if it needs none.
- `circles` lists the oldest first, and the same cards with the same faces once. Only cited cards are
  named as turned. Only a new deal takes any off the list.

### The sitting
- `check`, `suppose` and `hint` are unlimited. The win says how many of each were used, and only a
  new deal clears those counts. A refused one isn't counted, and if there were no suppositions, they
  aren't mentioned.
- `next` at level 5 deals level 5 again.
- The end of the input ends the game, with exit code 0. Nothing is saved.
- A wrong option or input that can't be read gives exit code 2. If output can't be written, as on a
  full disk, play goes on, and the game says so when it ends, with exit code 101.
