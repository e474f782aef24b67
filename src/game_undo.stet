// Taking back the latest move, whole or in part.
part of game

// Takes back the named cards' part of the latest move, or all of it if `named` is none.
pub fn Game.undo(edit self, named: CardSet?) {
  claim succeeds == can_undo(old self, named)
  claim if fails { self == old self } else { @deal == old @deal }
  claim if succeeds {
    every seat in 0..max_cards { card_lies_as(self, undone_to(old self, named, seat), seat) }
  }

  claim @to_keep == if @position.turned == old @position.turned { old @to_keep } else { none }
  claim if (old @past).last() is some(latest) {
    old @past == if @position == latest { @past + [latest] } else { @past }
  }

  // An undo that would go over the limit gets advice, and no other does.
  claim (fails :no_room_to_undo(_, _))
    == (named is some(asked)
      and not @is_off_table(asked)
      and (old @past).last() is some(latest)
      and (old @position).restoring(asked, latest).turned.size() > @deal.turn_limit)

  // The undo that's advised is accepted, and takes each named card back to before the latest move.
  claim if fails :no_room_to_undo(_, advised) {
    can_undo(self, advised) and named is some(asked) and every seat in 0..max_cards {
      if asked.has(seat) { @past.last() == undone_to(self, advised, seat) }
    }
  }

  // It counts the cards that would lie turned, and adds to the named ones those that the move
  // turned.
  claim if fails :no_room_to_undo(turn_count, advised) {
    named is some(asked)
      and @past.last() is some(latest)
      and turn_count == @position.restoring(asked, latest).turned.size()
      and every seat in 0..max_cards {
        advised.has(seat)
          == (asked.has(seat) or (@position.turned.has(seat) and not latest.turned.has(seat)))
      }
  }

  chosen = named else CardSet.first(@deal.cards.size)
  if @is_off_table(chosen) { fail Refusal.not_on_table }
  before = @past.last() else fail Refusal.nothing_to_undo
  restored = @position.restoring(chosen, before)
  prove is_legal(before, @deal)
  proof restoring_everyone(@position, before, @deal)
  proof restoring_a_part(self, chosen, before)
  if restored == @position { fail Refusal.not_in_move(chosen) }

  // If turning one card back paid for turning another, undoing just the first can go over the
  // limit. Undoing the others too leaves no card turned that wasn't before, so that always fits.
  if restored.turned.size() > @deal.turn_limit {
    advised = chosen.union(@position.turned.without(before.turned))
    proof advice_fits(self, chosen, before, advised)
    fail Refusal.no_room_to_undo(restored.turned.size(), advised)
  }

  if restored == before { _ = @past.pop() }
  if restored.turned != @position.turned { @to_keep = none }
  @position = restored
}

// The card has the face and the label that it has in this position.
pub spec fn card_lies_as(game: Game, position: Position, seat: Seat) -> Bool {
  game.position.turned.has(seat) == position.turned.has(seat)
    and game.label_of(seat) == position.label_of(seat)
}

pub spec fn lies_as(game: Game, position: Position) -> Bool {
  every seat in 0..max_cards { card_lies_as(game, position, seat) }
}

// The position that an undo takes this card's face and label from.
pub spec fn undone_to(game: Game, named: CardSet?, seat: Seat) -> Position {
  opaque
  if named is some(chosen) and not chosen.has(seat) { return game.position }
  game.past.last() else game.position
}

// A whole move can always be taken back. Named cards have to be on the table, one of them has to
// have a part in the move, and the cards that end up turned have to be within the limit.
pub spec fn can_undo(game: Game, named: CardSet?) -> Bool {
  opaque
  before = game.past.last() else return false
  chosen = named else return true
  not game.is_off_table(chosen)
    and (any seat in 0..max_cards { chosen.has(seat) and not card_lies_as(game, before, seat) })
    and game.position.restoring(chosen, before).turned.size() <= game.deal.turn_limit
}
