// What holds of any sitting, whatever has been played. These are here to be proved, and the game
// never calls them. Those that return a Bool play some commands, and claim that it's always true.
part of session

// There are no dead ends: whatever has been played, three commands win.
pub fn can_still_be_won(take sitting: Session) -> Bool {
  claim result

  if sitting.is_solved { return true }
  repair = sitting.game.deal.repair
  labels = List.filled_by(sitting.game.deal.cards.size, seat => repair.labels.has(seat))
  _ = sitting.respond(:turn(sitting.game.position.turned.toggling(repair.turned)), 0)
  proof cards.same_cards_are_equal(sitting.game.position.turned, repair.turned)
  _ = sitting.respond(:label_all(labels), 0)
  proof cards.same_cards_are_equal(sitting.game.position.turned, repair.turned)
  proof game.repair_wins(sitting.game)
  _ = sitting.respond(:check, 0)
  sitting.is_solved
}

// After "Every card agrees", keep and check win.
pub fn agreement_wins(take sitting: Session, given: Known) -> Bool {
  proved require not sitting.is_solved
  proved require given.cards().is_on_table(sitting.game.deal.cards)
  claim result

  layout = sitting.game.layout()
  supposed = supposition.follow(layout, given)
  if supposed.clash is not none or not supposed.open_cards(layout).is_empty() { return true }
  _ = sitting.respond(:suppose(given), 0)
  spec before = sitting.game
  _ = sitting.respond(:keep, 0)
  proof keeping_every_label_wins(before, supposed.known, sitting.game)
  _ = sitting.respond(:check, 0)
  sitting.is_solved
}

proof fn keeping_every_label_wins(before: Game, known: Known, after: Game) {
  require before.to_keep == known, cards_follow(before, :keep, after)
  require before.layout().everyone().is_subset_of(known.cards())
  claim is_won(after)

  cards.same_cards_are_equal(after.position.turned, before.position.turned)
  cards.same_cards_are_equal(after.position.labels, known.trues)
}

// A move and then undo leave every face and label as they were, and the earlier moves still to take
// back.
pub fn undo_takes_back(take sitting: Session, move: Command) -> Bool {
  proved require is_move(move)
  claim result

  before = copy sitting.game
  _ = sitting.respond(move, 0)
  if sitting.game.position == before.position { return true }
  prove sitting.game.past.last() == before.position
  prove is_accepted(sitting, :undo(none))
  _ = sitting.respond(:undo(none), 0)
  prove lies_as(sitting.game, before.position)
  proof game.position_is_what_shows(sitting.game, before.position)
  sitting.game.position == before.position and sitting.game.past == before.past
}

// While any listed circle is standing, the table is a paradox.
pub proof fn standing_means_paradox(sitting: Session) {
  spec layout = sitting.game.layout()
  claim every listed in sitting.circles {
    if listed.is_standing(layout) { is_paradox(layout) }
  }
}
