// What the commands do, in the terms that the session's claims use.
part of session

pub spec fn is_move(command: Command) -> Bool {
  command is :turn(_) | :label(_, _) | :label_all(_) | :keep | :reset
}

pub spec fn only_looks(command: Command) -> Bool { command is :circles | :show | :help | :quit }

pub spec fn shows_table(command: Command) -> Bool {
  is_move(command) or command is :undo(_) | :show
}

// Whether the command is carried out. Any other is refused.
pub spec fn is_accepted(sitting: Session, command: Command) -> Bool {
  if sitting.is_solved { return only_looks(command) or command is :new(_, _) | :next }

  game = sitting.game
  match command {
    :turn(chosen) => chosen.is_on_table(game.deal.cards)
      and game.position.turned.toggling(chosen).size() <= game.deal.turn_limit
    :label(chosen, _) => chosen.is_on_table(game.deal.cards)
    :label_all(labels) => labels.size == game.deal.cards.size
    :suppose(given) => given.cards().is_on_table(game.deal.cards)
    :keep => game.to_keep is not none
    :undo(named) => can_undo(game, named)
    :reset | :check | :hint | :circles | :show | :new(_, _) | :next | :help | :quit => true
  }
}

pub spec fn deal_asked_for(current: DealId, command: Command, fresh_number: u32) -> DealId? {
  match command {
    :new(level, number) => DealId {
      level: level else current.level,
      number: number else fresh_number,
    }
    :next => DealId { level: min(current.level + 1, last_level), number: fresh_number }
    else => none
  }
}

// The session is at this id, with nothing turned, labeled, supposed, counted or to undo, and only
// the opening's circle listed.
pub spec fn is_fresh(sitting: Session, id: DealId) -> Bool {
  sitting.id == id
    and not sitting.is_solved
    and sitting.score == Score { checks: 0, suppositions: 0, hints: 0 }
    and sitting.game.position == Position {}
    and sitting.game.to_keep is none
    and sitting.game.past.is_empty()
    and sitting.game.verdict() is :paradox(cited)
    and sitting.circles == [Circle { cited, turned: CardSet {} }]
}

// The cards are the same, and each lies and is labeled as the command leaves it.
pub spec fn cards_follow(before: Game, command: Command, after: Game) -> Bool {
  after.deal == before.deal and every seat in 0..max_cards {
    after.position.turned.has(seat) == is_turned_after(before, command, seat)
      and after.label_of(seat) == label_after(before, command, seat)
  }
}

spec fn is_turned_after(game: Game, command: Command, seat: Seat) -> Bool {
  match command {
    :turn(chosen) if chosen.has(seat) => not game.position.turned.has(seat)
    :reset => false
    :undo(named) => undone_to(game, named, seat).turned.has(seat)
    else => game.position.turned.has(seat)
  }
}

spec fn label_after(game: Game, command: Command, seat: Seat) -> Bool? {
  match command {
    :label(chosen, label) if chosen.has(seat) => label
    :label_all(labels) => labels.get(seat)
    :keep if game.to_keep is some(known) => known.label_of(seat) else game.label_of(seat)
    :reset => none
    :undo(named) => undone_to(game, named, seat).label_of(seat)
    else => game.label_of(seat)
  }
}

// A move is remembered exactly when it changes a card. An undo forgets the latest move once nothing
// is left of it, and no other.
pub spec fn past_follows(before: Game, command: Command, after: Game) -> Bool {
  if is_move(command) and after.position != before.position {
    after.past == before.past + [before.position]
  } else if command is :undo(_) and before.past.last() == after.position {
    before.past == after.past + [after.position]
  } else {
    after.past == before.past
  }
}

// A supposition that ends in no contradiction can be kept until a turn, a reset or an undo that
// turns a card.
pub spec fn to_keep_follows(before: Game, command: Command, after: Game) -> Bool {
  match command {
    :suppose(given) if given.cards().is_on_table(before.deal.cards) => {
      supposed = supposition.follow(before.layout(), given)
      after.to_keep == if supposed.clash is none { supposed.known } else { none }
    }
    :turn(_) | :reset => after.to_keep is none
    :undo(_) if after.position.turned != before.position.turned => after.to_keep is none
    else => after.to_keep == before.to_keep
  }
}

// Only a check's paradox joins the circles: at the end, and only if it's new.
pub spec fn circles_follow(before: Session, command: Command, after: Session) -> Bool {
  if command is :check and after.game.verdict() is :paradox(cited) {
    shown = Circle.of(after.game.layout(), cited)
    if not before.circles.has(shown) { return after.circles == before.circles + [shown] }
  }

  after.circles == before.circles
}

// Each check, supposition and hint is counted, except a hint that only says to check.
pub spec fn score_follows(before: Session, command: Command, after: Session) -> Bool {
  gives_a_move = command is :hint and before.game.hint() is not :check
  after.score.checks == before.score.checks + one_if(command is :check)
    and after.score.suppositions == before.score.suppositions + one_if(command is :suppose(_))
    and after.score.hints == before.score.hints + one_if(gives_a_move)
}

spec fn one_if(counts: Bool) -> Int {
  if counts { 1 } else { 0 }
}
