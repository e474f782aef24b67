// Taking back the latest move, whole or in part.
part of game

// Takes back the named cards' part of the latest move, or all of it if `named` is none.
pub fn Game.undo(edit self, named: CardSet?) {
  claim succeeds == can_undo(old self, named)
  claim if fails { self == old self } else { @deal == old @deal }
  claim if succeeds {
    every seat in 0..max_cards { card_lies_as(self, undone_to(old self, named, seat), seat) }
  }

  // An undo that turns a card leaves nothing to keep, and a move with nothing left is forgotten.
  claim @to_keep == if @position.turned == old @position.turned { old @to_keep } else { none }
  claim if (old @past).last() is some(latest) {
    old @past == if @position == latest { @past + [latest] } else { @past }
  }

  // An undo is refused with advice exactly when it would go over the limit.
  claim (fails :no_room_to_undo(_, _)) == goes_over_limit(old self, named)

  // That refusal says how many cards would lie turned, and advises an undo that works.
  claim if named is some(asked) and fails :no_room_to_undo(turn_count, advised) {
    turn_count == turn_count_after_undo(self, asked)
      and adds_newly_turned(self, asked, advised)
      and advice_works(self, asked, advised)
  }

  chosen = named else CardSet.first(@deal.cards.size)
  proof restoring_everyone(self)
  proof restoring_a_part(self, chosen)
  @go_back_to(@position_after_undo(chosen))
}

// Returns the position that an undo of these cards leads to, or fails with why it's refused.
fn Game.position_after_undo(self, chosen: CardSet) -> Position {
  claim if succeeds { is_legal(result, @deal) }

  if not chosen.is_on_table(@deal.cards) { fail Refusal.not_on_table }
  before = @past.last() else fail Refusal.nothing_to_undo
  restored = @position.restoring(chosen, before)
  prove is_legal(before, @deal)
  if restored == @position { fail Refusal.not_in_move(chosen) }
  if restored.turned.size() > @deal.turn_limit {
    fail Refusal.no_room_to_undo(restored.turned.size(), @advised_undo(chosen, before))
  }

  restored
}

// If turning one card back paid for turning another, undoing just the first can go over the limit.
// Undoing the others too leaves no card turned that wasn't before, so that always fits.
fn Game.advised_undo(self, chosen: CardSet, before: Position) -> CardSet {
  proved require @past.last() == before and chosen.is_on_table(@deal.cards)
  proved require has_part_in_move(self, chosen, before)
  claim can_undo(self, result) by { advice_fits(self, chosen, before, result) }

  chosen.union(@position.turned.without(before.turned))
}

// Every undo goes through here, as every move goes through `move_to`.
fn Game.go_back_to(edit self, restored: Position) {
  proved require is_legal(restored, @deal) and not @past.is_empty()

  if @past.last() == restored { _ = @past.pop() }
  if restored.turned != @position.turned { @to_keep = none }
  @position = restored
}

// The rest of this file says what an undo does, in the terms that the claims use.

// The card has the face and the label that it has in this position.
pub spec fn card_lies_as(game: Game, position: Position, seat: Seat) -> Bool {
  game.position.turned.has(seat) == position.turned.has(seat)
    and game.label_of(seat) == position.label_of(seat)
}

pub spec fn lies_as(game: Game, position: Position) -> Bool {
  every seat in 0..max_cards { card_lies_as(game, position, seat) }
}

// The position that an undo takes this card's face and label from.
pub spec fn undone_to(game: Game, named: CardSet?, seat: Seat) -> Position {
  opaque
  if named is some(chosen) and not chosen.has(seat) { return game.position }
  game.past.last() else game.position
}

// A whole move can always be taken back. Named cards have to be on the table, one of them has to
// have a part in the move, and the cards that end up turned have to be within the limit.
pub spec fn can_undo(game: Game, named: CardSet?) -> Bool {
  opaque
  before = game.past.last() else return false
  chosen = named else return true
  chosen.is_on_table(game.deal.cards)
    and has_part_in_move(game, chosen, before)
    and turn_count_after_undo(game, chosen) <= game.deal.turn_limit
}

// One of the chosen cards doesn't lie as it did before the move.
spec fn has_part_in_move(game: Game, chosen: CardSet, before: Position) -> Bool {
  any seat in 0..max_cards { chosen.has(seat) and not card_lies_as(game, before, seat) }
}

pub spec fn turn_count_after_undo(game: Game, chosen: CardSet) -> Int {
  before = game.past.last() else game.position
  game.position.restoring(chosen, before).turned.size()
}

// Only an undo that names cards can go over the limit.
pub spec fn goes_over_limit(game: Game, named: CardSet?) -> Bool {
  named is some(chosen)
    and chosen.is_on_table(game.deal.cards)
    and turn_count_after_undo(game, chosen) > game.deal.turn_limit
}

// The advice is the cards that were asked for, and those that lie turned now but didn't before the
// latest move.
pub spec fn adds_newly_turned(game: Game, asked: CardSet, advised: CardSet) -> Bool {
  before = game.past.last() else return false
  every seat in 0..max_cards {
    is_newly_turned = game.position.turned.has(seat) and not before.turned.has(seat)
    advised.has(seat) == (asked.has(seat) or is_newly_turned)
  }
}

// The advised undo is accepted, and takes each card that was asked for back to before the latest
// move.
pub spec fn advice_works(game: Game, asked: CardSet, advised: CardSet) -> Bool {
  can_undo(game, advised) and every seat in 0..max_cards {
    if asked.has(seat) { game.past.last() == undone_to(game, advised, seat) }
  }
}
