// One deal in play: the player's moves, and the judgment of the table.
part game_undo, game_undo_proofs

import ./cards { CardSet, Labels, Layout, Seat, is_consistent, is_right, max_cards }
import ./deal { Deal }
import ./paradox { is_contradiction, is_paradox, is_solvable }
import ./position { Position }
import ./supposition { Supposition, can_be_kept }
import ./walk { Known, is_forced }

pub type Game {
  pub readonly deal: Deal,
  pub readonly position: Position = Position {},
  pub readonly to_keep: Known? = none,     // the labels that the latest supposition reached
  pub readonly past: List<Position> = [],  // the table before each move, oldest first
}
  // The table is legal, and so is each one that an undo can bring back.
  claim is_legal(@position, @deal)
  claim every earlier in @past { is_legal(earlier, @deal) }
  // The labels to keep are for cards on the table. If every card has one, they work as it now lies.
  claim if @to_keep is some(known) {
    can_be_kept(Layout { cards: @deal.cards, turned: @position.turned }, known)
  }
  // Every move that's remembered has something left to take back.
  claim every index in 1..@past.size { @past[index - 1] != @past[index] }
  claim @past.last() != @position
  // Taking them all back leaves the table as it was dealt.
  claim (@past.first() else @position) == Position {}

// No more cards are turned than the limit, only cards on the table are turned or labeled, and only
// a card that has a label counts as true.
spec fn is_legal(position: Position, deal: Deal) -> Bool {
  position.turned.size() <= deal.turn_limit
    and position.turned.union(position.labeled).is_on_table(deal.cards)
    and position.labels.is_subset_of(position.labeled)
}

pub type Refusal =
  | not_on_table
  | too_many_turns
  | wrong_label_count
  | nothing_to_keep
  | nothing_to_undo
  | not_in_move(CardSet)
  | no_room_to_undo(turn_count: Int, advised: CardSet)  // An undo of `advised` would fit the limit.

pub type Verdict =
  | won
  | paradox(circle: CardSet)
  | unlabeled(cards: CardSet)
  | mislabeled(cards: CardSet)

pub fn Game.new(take deal: Deal) -> Game {
  claim is_paradox(result.layout())

  Game { deal }
}

pub fn Game.layout(self) -> Layout {
  // The claims on wins and paradoxes are about this layout, so it has to be the table as it lies.
  claim result.cards == @deal.cards and result.turned == @position.turned

  Layout { cards: @deal.cards, turned: @position.turned }
}

pub fn Game.label_of(self, seat: Seat) -> Bool? {
  claim result == @position.label_of(seat)

  if @position.labeled.has(seat) { @position.labels.has(seat) } else { none }
}

// Returns the labels of the cards that are earlier by letter.
pub fn Game.labels_before(self, seat: Seat) -> Known {
  claim every other in 0..max_cards {
    result.label_of(other) == if other < seat { @label_of(other) } else { none }
  }

  earlier = @position.labeled.within(CardSet.first(seat))
  Known { trues: earlier.within(@position.labels), falses: earlier.without(@position.labels) }
}

// Every move goes through here. If it changes nothing, there's nothing to take back.
fn Game.move_to(edit self, next: Position) {
  proved require is_legal(next, @deal)
  proved require next.turned == @position.turned or @to_keep is none
  claim @position == next and @deal == old @deal and @to_keep == old @to_keep
  claim @past == if next == old @position { old @past } else { old @past + [old @position] }

  if next == @position { return }
  @past.push(@position)
  @position = next
}

// Turns the cards over all at once, so that turning one back pays for turning another.
pub fn Game.turn(edit self, chosen: CardSet) {
  spec before = old @position
  spec after = Position { ..before, turned: before.turned.toggling(chosen) }

  claim succeeds == (chosen.is_on_table(@deal.cards) and after.turned.size() <= @deal.turn_limit)
  claim if fails {
    self == old self
  } else {
    self == Game { ..old self, position: after, to_keep: none, past: @past }
  }

  claim if succeeds {
    every seat in 0..max_cards {
      @position.turned.has(seat) == (before.turned.has(seat) != chosen.has(seat))
    }
  }

  if not chosen.is_on_table(@deal.cards) { fail Refusal.not_on_table }
  turned = @position.turned.toggling(chosen)
  if turned.size() > @deal.turn_limit { fail Refusal.too_many_turns }
  @to_keep = none
  @move_to(Position { ..@position, turned })
}

// Gives the cards this label, or takes their labels off if it's none.
pub fn Game.label(edit self, chosen: CardSet, label: Bool?) {
  claim succeeds == chosen.is_on_table(@deal.cards)
  claim if fails { self == old self } else { @deal == old @deal and @layout() == old @layout() }
  claim if succeeds {
    every seat in 0..max_cards {
      @label_of(seat) == if chosen.has(seat) { label } else { (old self).label_of(seat) }
    }
  }

  if not chosen.is_on_table(@deal.cards) { fail Refusal.not_on_table }
  now = @position
  labeled = if label is none { now.labeled.without(chosen) } else { now.labeled.union(chosen) }
  labels = if label == true { now.labels.union(chosen) } else { now.labels.without(chosen) }
  prove labels.is_subset_of(labeled)
  prove now.turned.union(labeled).is_on_table(@deal.cards)
  @move_to(Position { ..now, labeled, labels })
}

// Labels every card at once, starting from A.
pub fn Game.label_all(edit self, labels: [Bool]) {
  claim fails == (labels.size != @deal.cards.size)
  claim if fails { self == old self } else { @deal == old @deal and @layout() == old @layout() }
  claim if succeeds {
    every seat in 0..max_cards { @label_of(seat) == labels.get(seat) }
  }

  if labels.size != @deal.cards.size { fail Refusal.wrong_label_count }
  labeled = CardSet.first(labels.size)
  trues = CardSet.of(labeled.seats().filter(seat => labels[seat]))
  @move_to(Position { ..@position, labeled, labels: trues })
}

// Follows these labels through the upward faces. The table's own labels play no part.
pub fn Game.suppose(edit self, given: Known) -> Supposition {
  claim succeeds == given.cards().is_on_table(@deal.cards)
  claim if fails { self == old self } else { self == Game { ..old self, to_keep: @to_keep } }
  claim if succeeds { result == supposition.follow(@layout(), given) }
  claim if succeeds {
    @to_keep == if result.clash is none { result.known } else { none }
  }

  if not given.cards().is_on_table(@deal.cards) { fail Refusal.not_on_table }
  supposed = supposition.follow(@layout(), given)
  @to_keep = if supposed.clash is none { supposed.known } else { none }
  supposed
}

// Puts the latest supposition's labels on their cards.
pub fn Game.keep(edit self) {
  claim fails == (@to_keep is none)
  claim if fails { self == old self } else { @deal == old @deal and @layout() == old @layout() }
  claim if @to_keep is some(known) {
    every seat in 0..max_cards {
      @label_of(seat) == (known.label_of(seat) else (old self).label_of(seat))
    }
  }

  known = @to_keep else fail Refusal.nothing_to_keep
  labeled = @position.labeled.union(known.cards())
  labels = @position.labels.without(known.falses).union(known.trues)
  @move_to(Position { ..@position, labeled, labels })
}

// Puts the cards back as they were dealt.
pub fn Game.reset(edit self) {
  claim every seat in 0..max_cards { not @position.turned.has(seat) and @label_of(seat) is none }

  @to_keep = none
  @move_to(Position {})
}

// Every card has a label, and each label equals the truth of its sentence under those labels.
pub spec fn is_won(game: Game) -> Bool {
  (every seat in 0..game.deal.cards.size { game.position.labeled.has(seat) })
    and is_consistent(game.layout(), game.position.labels)
}

pub fn Game.verdict(self) -> Verdict {
  claim (result is :won) == is_won(self)
  claim (result is :paradox(_)) == is_paradox(@layout())
  claim if result is :paradox(circle) { is_contradiction(@layout(), circle) }
  claim if result is :paradox(circle) { not circle.is_empty() and circle.is_on_table(@deal.cards) }

  claim if result is :paradox(circle) {
    every group: CardSet {
      if is_contradiction(@layout(), group) { circle.size() <= group.size() }
    }
  }

  // Nobody wins without turning a card.
  claim if @position.turned.is_empty() { result is :paradox(_) }

  // The player is only told that there's no paradox if some labels that they can give would work.
  claim if result is not :paradox(_) { is_solvable(@layout()) }

  // The cards that are still to label are listed, all of them and no others.
  claim if result is :unlabeled(missing) {
    not missing.is_empty() and every seat in 0..max_cards {
      missing.has(seat) == (seat < @deal.cards.size and @label_of(seat) is none)
    }
  }

  // No label is called wrong while one is missing, and then at least one is named.
  claim if result is :mislabeled(blamed) {
    not blamed.is_empty() and every seat in 0..@deal.cards.size { @label_of(seat) is not none }
  }

  // A card is never blamed for a label that's right.
  claim if result is :mislabeled(blamed) {
    every seat in 0..max_cards {
      blamed.has(seat) == not is_right(@layout(), seat, @position.labels)
    }
  }

  layout = @layout()
  if paradox.smallest_circle(layout) is some(circle) { return :paradox(circle) }
  proof paradox.can_be_labeled(layout)
  unlabeled = layout.everyone().without(@position.labeled)
  if not unlabeled.is_empty() { return :unlabeled(unlabeled) }
  if layout.all_agree(layout.everyone(), @position.labels) {
    :won
  } else {
    :mislabeled(layout.disagreeing(@position.labels))
  }
}

pub type Hint = turn_back(Seat) | turn(Seat) | label(Seat, Bool) | check

// Returns the next move toward the deal's repair. Wrong turns are undone first, to free their
// turns.
pub fn Game.hint(self) -> Hint {
  // A hint is never refused, and it sets a card as the repair has it.
  claim if result is :turn_back(seat) {
    @position.turned.has(seat) and not @deal.repair.turned.has(seat)
  }

  claim if result is :turn(seat) {
    @deal.repair.turned.has(seat)
      and not @position.turned.has(seat)
      and @position.turned.size() < @deal.turn_limit
  }

  claim if result is :label(seat, label) {
    seat < @deal.cards.size and label == @deal.repair.labels.has(seat) and @label_of(seat) != label
  }

  // The earlier cards are rightly labeled, and that leaves no choice about this one.
  claim if result is :label(seat, label) {
    (every other in 0..seat { @label_of(other) == @deal.repair.labels.has(other) })
      and is_forced(@layout(), @labels_before(seat), seat, label)
  }

  // The player is only told to check if that will win.
  claim if result is :check { is_won(self) }

  repair = @deal.repair
  turned = @position.turned
  if turned.without(repair.turned).seats().first() is some(seat) { return :turn_back(seat) }
  prove turned == repair.turned or turned.size() < repair.turned.size()
  if repair.turned.without(turned).seats().first() is some(seat) { return :turn(seat) }
  for seat in 0..@deal.cards.size {
    label = repair.labels.has(seat)
    if @label_of(seat) != label {
      proof repair_is_forced(self, seat)
      return :label(seat, label)
    }
  }

  proof repair_wins(self)
  :check
}

// On the repair's faces, each card has to have the repair's label.
proof fn repair_is_forced(game: Game, seat: Seat) {
  spec label = game.deal.repair.labels.has(seat)
  spec layout = game.layout()

  require game.position.turned == game.deal.repair.turned, seat < game.deal.cards.size

  claim is_forced(layout, game.labels_before(seat), seat, label)

  prove every labels: Labels {
    if cards.are_right(layout, layout.everyone(), labels) { labels.has(seat) == label }
  } by {
    prove is_consistent(layout, labels)
  }
}

// A table that's turned and labeled as the repair has it is won.
pub proof fn repair_wins(game: Game) {
  spec repair = game.deal.repair

  require game.position.turned == repair.turned
  require every seat in 0..game.deal.cards.size { game.label_of(seat) == repair.labels.has(seat) }

  claim is_won(game)

  cards.same_cards_are_equal(game.position.labels, repair.labels)
}
