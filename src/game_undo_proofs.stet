// The lemmas behind undo's claims.
part of game

// Positions differ only if some card's face or label does.
pub proof fn position_is_what_shows(game: Game, position: Position) {
  require position.labels.without(position.labeled).is_empty()
  claim (game.position == position) == lies_as(game, position)

  if lies_as(game, position) {
    cards.same_cards_are_equal(game.position.turned, position.turned)
    cards.same_cards_are_equal(game.position.labeled, position.labeled)
    cards.same_cards_are_equal(game.position.labels, position.labels)
  }
}

proof fn restoring_everyone(now: Position, before: Position, deal: Deal) {
  spec everyone = CardSet.first(deal.cards.size)

  require is_legal(now, deal), is_legal(before, deal)

  claim now.restoring(everyone, before) == before
}

// Restoring the chosen cards changes the table exactly when one of them has a part in the move.
proof fn restoring_a_part(game: Game, chosen: CardSet, before: Position) {
  spec restored = game.position.restoring(chosen, before)

  require is_legal(before, game.deal)

  claim (restored != game.position)
    == any seat in 0..max_cards { chosen.has(seat) and not card_lies_as(game, before, seat) }

  position_is_what_shows(game, restored)
}

// An undo of more cards is accepted if they include all those that the move turned.
proof fn advice_fits(game: Game, chosen: CardSet, before: Position, advised: CardSet) {
  spec restored = game.position.restoring(advised, before)

  require game.past.last() == before, is_legal(before, game.deal), not game.is_off_table(chosen)
  require any seat in 0..max_cards { chosen.has(seat) and not card_lies_as(game, before, seat) }
  require advised == chosen.union(game.position.turned.without(before.turned))

  claim can_undo(game, advised)

  prove restored.turned.without(before.turned).is_empty()
  prove restored.turned.size() <= before.turned.size()
  prove not game.is_off_table(advised)
}
