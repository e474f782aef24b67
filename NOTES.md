# Notes

## Open questions about the spec
- **Does turning a card back use up a turn?** Here it gives the turn back: the limit is on how many
  cards lie turned at once. So no deal can be played into a dead end, but a player can find the
  right cards by trying each choice and checking.
- **May the player read a card's other side before turning it?** Here yes, since otherwise the
  choice of card would be a guess. The hidden face still counts for nothing.
- **When is a paradox explained?** Here at the start of each deal, and whenever the player asks for
  a check. It isn't announced after every turn, which would solve the puzzle for the player.
- **How small is "a small circle"?** Here it's the smallest that there is: up to four cards when a
  deal opens, and up to five after a turn. That's the whole table in about a quarter of level 1's
  openings. Only the opening walk has a limit, of 12 steps, and a later one can pass 40. Tighter
  limits would change which deal each number gives, against rule 9.

## Rules that must always hold
1. I win only when every card has a label, and each label equals the truth of the card's upward
   sentence under those labels. When that's so, I'm never refused the win.
2. Every deal starts in paradox: no way of labeling it works until I turn a card.
3. Every deal can be repaired within its turn limit.
4. I can never have more cards turned than the limit, and a move that's refused changes nothing.
5. The cards cited as a contradiction really can't all be labeled consistently, however the other
   cards are labeled, and no smaller group would do.
6. Every paradox gets its walk, and each step of it follows from the steps before it.
7. A sentence means what its words say, and speaks only of cards on the table.
8. A move changes only the cards that it names, and no play leads to a dead end.
9. A level and a number always give the same deal, in later versions too, so I can pass one on.

## Other rules
- A sentence that counts a color's true cards counts the card that it's on, if that has the color.
- A card keeps its color and its label when it's turned.
- Cards that are named in one `turn` go over together, so turning one back pays for turning another.
- Case doesn't matter, a comma counts as a space, and "and" between cards is skipped. `flip` is
  `turn`, `?` is `help`, and `exit` and `q` are `quit`.
- Cards' letters may run together, so `true each` labels A, C, E and H. A card that's named twice
  counts once.
- A card with no label is neither true nor false, and stands in the way of a win.
- A circle may argue about the label of a card that it doesn't cite, but never uses that card's sentence.
- A deal opens with a circle of two to four cards.
- Checks and hints are unlimited. The win says how many were used, and `reset` doesn't clear that.
- A solved table can't be changed. `next` at level 5 deals level 5 again.
- The end of the input ends the game, with exit code 0. Nothing is saved.
- A wrong option or input that can't be read gives exit code 2. If output can't be written, as on a
  full disk, play goes on, and the game says so when it ends, with exit code 101.
