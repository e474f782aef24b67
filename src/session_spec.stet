// What the commands do, in the terms that the session's claims use.
part of session

// The session is at this id, with nothing turned, labeled, supposed, counted or to undo, and only
// the opening's circle listed.
pub spec fn is_fresh(sitting: Session, id: DealId) -> Bool {
  sitting.id == id
    and not sitting.is_solved
    and sitting.score == Score {}
    and sitting.game.turned.is_empty()
    and sitting.game.labeled.is_empty()
    and sitting.game.to_keep is none
    and sitting.game.past.is_empty()
    and sitting.game.verdict() is :paradox(cited)
    and sitting.circles == [Circle { cited, turned: CardSet {} }]
}

pub spec fn is_move(command: Command) -> Bool {
  command is :turn(_) | :label(_, _) | :label_all(_) | :keep | :reset
}

pub spec fn is_allowed(sitting: Session, move: Command) -> Bool {
  game = sitting.game
  not sitting.is_solved and match move {
    :turn(chosen) =>
      are_on_table(game, chosen) and game.turned.toggling(chosen).size() <= game.deal.turn_limit
    :label(chosen, _) => are_on_table(game, chosen)
    :label_all(labels) => labels.size == game.deal.cards.size
    :keep => game.to_keep is not none
    :reset => true
    :undo(named) => can_undo(game, named)
    else => false
  }
}

spec fn are_on_table(game: Game, chosen: CardSet) -> Bool {
  every seat in game.deal.cards.size..max_cards { not chosen.has(seat) }
}

// The cards are the same, and each lies and is labeled as the move leaves it.
pub spec fn is_after(before: Game, move: Command, after: Game) -> Bool {
  after.deal == before.deal and every seat in 0..max_cards {
    after.turned.has(seat) == is_turned_after(before, move, seat)
      and after.label_of(seat) == label_after(before, move, seat)
  }
}

spec fn is_turned_after(game: Game, move: Command, seat: Seat) -> Bool {
  match move {
    :turn(chosen) if chosen.has(seat) => not game.turned.has(seat)
    :reset => false
    :undo(named) => undone_to(game, named, seat).turned.has(seat)
    else => game.turned.has(seat)
  }
}

spec fn label_after(game: Game, move: Command, seat: Seat) -> Bool? {
  match move {
    :label(chosen, label) if chosen.has(seat) => label
    :label_all(labels) => labels.get(seat)
    :keep if game.to_keep is some(known) => known.label_of(seat) else game.label_of(seat)
    :reset => none
    :undo(named) => undone_to(game, named, seat).label_of(seat)
    else => game.label_of(seat)
  }
}
