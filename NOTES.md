# Notes

## Open questions about the spec
None.

## Rules that must always hold
1. I win only when every card has a label, and each label equals the truth of the card's upward
   sentence under those labels. When that's so, I'm never refused the win.
2. Every deal starts in paradox: no way of labeling it works until I turn a card.
3. Every deal can be repaired within its turn limit.
4. I can never have more cards turned than the limit, even by an `undo`, and a command that's refused
   or mistyped changes nothing.
5. The cards cited as a contradiction really can't all be labeled consistently, however the other
   cards are labeled, and no smaller group would do.
6. Every paradox gets its walk, and each step of it follows from the steps before it.
7. A sentence means what its words say, and speaks only of cards on the table.
8. A move changes only the cards that it names, which for `keep` are those that the supposition
   labeled. No play leads to a dead end.
9. A level and a number always give the same deal, in later versions too, so I can pass one on.
10. A supposition or a hint's reason never rules out a labeling that works and fits what was supposed.
11. After "Every card agrees", `keep` and `check` win.
12. While any listed circle is standing, the table is a paradox.
13. Every hint about a label gives its reason, so only one labeling works on the faces that the hints
    lead to.
14. A move and then `undo` leave every face and label as they were before the move.
15. An `undo` that names cards changes no other card.
16. When an `undo` is refused for the turn limit, the command in its reply is accepted, and gives each
    card that I named the face and label that it had before the latest move.

## Other rules
- A sentence that counts a color's true cards counts the card that it's on, if that has the color.
- A card keeps its color and its label when it's turned.
- Cards that are named in one `turn` go over together, so turning one back pays for turning another.
- Case doesn't matter, a comma counts as a space, and "and" between cards is skipped. `flip` is
  `turn`, `?` is `help`, and `exit` and `q` are `quit`.
- A card that's named twice counts once.
- A word that breaks README.md's rule on running letters together gets its command's usual reply for
  mistyped cards. That comes before a solved deal or a card that's off the table.
- A card with no label is neither true nor false, and stands in the way of a win.
- A circle may argue about the label of a card that it doesn't cite, but never uses that card's sentence.
- A paradox is explained at the deal and on `check`, and isn't announced after a turn.
- A deal opens with a circle of two to four cards, and a walk of at most 12 steps. A later circle has
  up to five cards, and its walk has no limit.
- `suppose` takes groups of cards, each followed by `true` or `false`, and skips "is", "are" and
  "and". Anything else is a mistake in typing, as is a card with both labels or a letter after H.
  That's reported before a solved deal or a card that's off the table.
- A supposition ends at the first card, by letter, whose known label can't be right. Otherwise the
  first card that teaches something takes one step, and it looks again from A. A known label gives
  all that it forces, and a settled sentence gives its card's label. It supposes nothing further.
- `keep` can be repeated. There's nothing to keep before a deal's first supposition, after one that
  ended in contradiction, or after an accepted `turn` or `reset`, even if the faces end up the same.
  The same goes for an `undo` that turns a card. Any other `undo`, or a refused command, leaves the
  supposition as it was.
- For `undo`, a move is a `turn`, `true`, `false`, `clear`, `label`, `keep` or `reset` that changed a
  face or a label. All of a deal's moves can be taken back, and `new` and `next` forget them. An
  `undo` isn't a move, and there's no redo.
- `undo B D` gives those cards the faces and labels that they had before the latest move. What's left
  of that move is still the latest, until nothing is. A named card with no part in what's left stays
  as it is, and if none has a part, the reply names them all.
- An `undo` that would go over the turn limit is refused whole. The reply says how many cards would
  lie turned, and gives an `undo` to type. That lists, once each and by letter, every named card and
  every card that lies turned now but didn't before the latest move, even where fewer would do.
- `undo` reports mistyped cards, a solved deal and a card that's off the table, in that order, before
  it says that there's nothing to undo. `undo and` is a mistake in typing, and `undo ,` is `undo`.
- An `undo` leaves the circles listed, and neither adds to the score nor takes from it.
- `circles` lists the opening's and the checks' circles, oldest first, and the same cards with the
  same faces once. Only cited cards are named as turned. `reset` keeps the list, and a new deal
  starts it afresh. It doesn't count as a check.
- A hint's reason is a shortest walk from the other label, with ties as in other walks. It may use
  any upward face, and the labels of all the earlier cards, which it lists even if it needs none.
- Checks, suppositions and hints are unlimited. The win says how many were used, and `reset` doesn't
  clear that. A supposition counts unless it was refused, and with none they aren't mentioned.
- A solved table can't be changed, and refuses `suppose`, `keep` and `undo`, though `circles` still
  works.
- `next` at level 5 deals level 5 again.
- The end of the input ends the game, with exit code 0. Nothing is saved.
- A wrong option or input that can't be read gives exit code 2. If output can't be written, as on a
  full disk, play goes on, and the game says so when it ends, with exit code 101.
