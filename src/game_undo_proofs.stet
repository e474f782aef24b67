// The lemmas behind undo's claims.
part of game

// Positions differ only if some card's face or label does.
pub proof fn position_is_what_shows(game: Game, position: Position) {
  require position.labels.is_subset_of(position.labeled)
  claim (game.position == position) == lies_as(game, position)

  if lies_as(game, position) {
    cards.same_cards_are_equal(game.position.turned, position.turned)
    cards.same_cards_are_equal(game.position.labeled, position.labeled)
    cards.same_cards_are_equal(game.position.labels, position.labels)
  }
}

// Restoring every card on the table takes back the whole move.
proof fn restoring_everyone(game: Game) {
  claim if game.past.last() is some(before) {
    game.position.restoring(CardSet.first(game.deal.cards.size), before) == before
  }

  if game.past.last() is some(before) { prove is_legal(before, game.deal) }
}

// Restoring the chosen cards changes the table exactly when one of them has a part in the move.
proof fn restoring_a_part(game: Game, chosen: CardSet) {
  claim if game.past.last() is some(before) {
    (game.position.restoring(chosen, before) != game.position)
      == has_part_in_move(game, chosen, before)
  }

  if game.past.last() is some(before) {
    prove is_legal(before, game.deal)
    position_is_what_shows(game, game.position.restoring(chosen, before))
  }
}

// An undo of more cards is accepted if they include all those that the move turned.
proof fn advice_fits(game: Game, chosen: CardSet, before: Position, advised: CardSet) {
  spec restored = game.position.restoring(advised, before)

  require game.past.last() == before,
    is_legal(before, game.deal),
    chosen.is_on_table(game.deal.cards)
  require has_part_in_move(game, chosen, before)
  require advised == chosen.union(game.position.turned.without(before.turned))

  claim can_undo(game, advised)

  prove restored.turned.is_subset_of(before.turned)
  prove restored.turned.size() <= before.turned.size()
  prove advised.is_on_table(game.deal.cards)
}
