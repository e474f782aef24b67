// The cards, their sentences, and what it takes for a label to be right.

pub const max_cards = 8  // A set of cards is one byte.

// A card's place in the ring. Seat 0 holds card A.
pub type Seat = Int where 0 <= it < max_cards

pub data CardSet { bits: u8 = 0 }

// A way of labeling every card, as the set of those that are labeled true.
pub type Labels = CardSet

pub type Color = red | blue
pub type Bound = exactly | at_least | at_most

// Where a case has a Bool named `truth`, the sentence says that its cards have that label.
pub type Sentence =
  | one(card: Seat, truth: Bool)
  | both(first: Seat, second: Seat, truth: Bool)
  | either(first: Seat, second: Seat, truth: Bool)
  | same(first: Seat, second: Seat)
  | different(first: Seat, second: Seat)
  | tally(bound: Bound, number: u8, color: Color)  // This counts the color's true cards.

pub data Card { color: Color, front: Sentence, back: Sentence }
pub type Cards = List<Card> where it.size <= max_cards

// The cards as they lie. A card shows its front unless it's turned.
pub data Layout { cards: Cards, turned: CardSet = CardSet {} }

pub fn CardSet.of(seats: [Seat]) -> CardSet {
  claim every seat: Seat { result.has(seat) == seats.has(seat) }

  var set = CardSet {}
  for seat in seats { set = set.including(seat) }
  set
}

// Returns the cards of a table that has `count` of them.
pub fn CardSet.first(count: Int) -> CardSet {
  require 0 <= count <= max_cards
  claim every seat in 0..max_cards { result.has(seat) == (seat < count) }

  CardSet { bits: u8((1 << count) - 1) }
}

pub fn CardSet.has(self, seat: Seat) -> Bool { (@bits >> seat) & 1 == 1 }
pub fn CardSet.size(self) -> Int { @bits.count_ones() }
pub fn CardSet.is_empty(self) -> Bool { @bits == 0 }
pub fn CardSet.including(self, seat: Seat) -> CardSet { CardSet { bits: @bits | (u8(1) << seat) } }
pub fn CardSet.union(self, other: CardSet) -> CardSet { CardSet { bits: @bits | other.bits } }
pub fn CardSet.within(self, other: CardSet) -> CardSet { CardSet { bits: @bits & other.bits } }
pub fn CardSet.without(self, other: CardSet) -> CardSet { CardSet { bits: @bits & ~other.bits } }
pub fn CardSet.toggling(self, other: CardSet) -> CardSet { CardSet { bits: @bits ^ other.bits } }

pub fn CardSet.is_subset_of(self, other: CardSet) -> Bool { @without(other).is_empty() }

// Whether these are all among the cards that were dealt.
pub fn CardSet.is_on_table(self, cards: Cards) -> Bool {
  claim result == has_no_empty_seat(self, cards)

  @is_subset_of(CardSet.first(cards.size))
}

// The claims are stated in terms of sets, so this pins down what the bit operations mean.
pub proof fn sets_behave_as_sets(a: CardSet, b: CardSet) {
  claim a.size() == range_list(0, max_cards).count(seat => a.has(seat))
  claim a.is_empty() == every seat in 0..max_cards { not a.has(seat) }
  claim a.is_subset_of(b) == every seat in 0..max_cards { b.has(seat) or not a.has(seat) }
  claim every seat in 0..max_cards {
    a.within(b).has(seat) == (a.has(seat) and b.has(seat))
      and a.union(b).has(seat) == (a.has(seat) or b.has(seat))
      and a.without(b).has(seat) == (a.has(seat) and not b.has(seat))
      and a.toggling(b).has(seat) == (a.has(seat) != b.has(seat))
  }

  claim every added: Seat, seat: Seat {
    a.including(added).has(seat) == (a.has(seat) or seat == added)
  }
}

pub proof fn same_cards_are_equal(a: CardSet, b: CardSet) {
  require every seat in 0..max_cards { a.has(seat) == b.has(seat) }
  claim a == b
}

pub fn CardSet.seats(self) -> List<Seat> {
  claim every seat: Seat { result.has(seat) == @has(seat) }
  claim result.is_empty() == @is_empty()

  var seats = List<Seat>()
  for seat in 0..max_cards {
    if @has(seat) { seats.push(seat) }
  }

  seats
}

pub fn cards_of_color(cards: Cards, color: Color) -> CardSet {
  claim every seat: Seat {
    result.has(seat) == (seat < cards.size and cards[seat].color == color)
  }

  var set = CardSet {}
  for seat, card in cards {
    if card.color == color { set = set.including(seat) }
  }

  set
}

// Returns the cards that the sentence speaks of.
pub fn Sentence.subjects(self, cards: Cards) -> CardSet {
  claim every seat: Seat { result.has(seat) == speaks_of(self, cards, seat) }

  match self {
    :one(card, _) => CardSet.of([card])
    :both(first, second, _) | :either(first, second, _) => CardSet.of([first, second])
    :same(first, second) | :different(first, second) => CardSet.of([first, second])
    :tally(_, _, color) => cards_of_color(cards, color)
  }
}

pub fn Sentence.is_true(self, cards: Cards, labels: Labels) -> Bool {
  claim result == holds(self, cards, labels)

  match self {
    :one(card, truth) => labels.has(card) == truth
    :both(first, second, truth) => labels.has(first) == truth and labels.has(second) == truth
    :either(first, second, truth) => labels.has(first) == truth or labels.has(second) == truth
    :same(first, second) => labels.has(first) == labels.has(second)
    :different(first, second) => labels.has(first) != labels.has(second)
    :tally(bound, number, color) => {
      var count = 0
      for seat, card in cards {
        invariant count == true_count(cards, seat, color, labels)

        if card.color == color and labels.has(seat) { count += 1 }
      }

      match bound {
        :exactly => count == number
        :at_least => count >= number
        :at_most => count <= number
      }
    }
  }
}

pub fn Layout.everyone(self) -> CardSet { CardSet.first(@cards.size) }

pub fn Layout.upward(self, seat: Seat) -> Sentence {
  require seat < @cards.size

  if @turned.has(seat) { @cards[seat].back } else { @cards[seat].front }
}

// Whether the card's label equals the truth of its upward sentence.
pub fn Layout.agrees(self, seat: Seat, labels: Labels) -> Bool {
  require seat < @cards.size
  claim result == is_right(self, seat, labels)

  labels.has(seat) == @upward(seat).is_true(@cards, labels)
}

// Whether each of these cards agrees with its label.
pub fn Layout.all_agree(self, group: CardSet, labels: Labels) -> Bool {
  claim result == are_right(self, group, labels)

  for seat in 0..@cards.size {
    if group.has(seat) and not @agrees(seat, labels) { return false }
  }

  true
}

// Returns the cards whose labels are wrong.
pub fn Layout.disagreeing(self, labels: Labels) -> CardSet {
  claim every seat in 0..max_cards { result.has(seat) == not is_right(self, seat, labels) }

  var wrong = CardSet {}
  for seat in 0..@cards.size {
    if not @agrees(seat, labels) { wrong = wrong.including(seat) }
  }

  wrong
}

// The rest of this file gives the rules of the game, in the terms that the claims use.

pub spec fn has_no_empty_seat(set: CardSet, cards: Cards) -> Bool {
  every seat in cards.size..max_cards { not set.has(seat) }
}

// How many of the first `size` cards have this color and are labeled true.
pub spec fn true_count(cards: Cards, size: Int, color: Color, labels: Labels) -> Int {
  range_list(0, min(size, cards.size))
    .count(seat => cards[seat].color == color and labels.has(seat))
}

// How many of the two cards have this label.
pub spec fn pair_count(first: Seat, second: Seat, truth: Bool, labels: Labels) -> Int {
  (if labels.has(first) == truth { 1 } else { 0 })
    + (if labels.has(second) == truth { 1 } else { 0 })
}

pub spec fn holds(sentence: Sentence, cards: Cards, labels: Labels) -> Bool {
  match sentence {
    :one(card, truth) => if truth { labels.has(card) } else { not labels.has(card) }
    :both(first, second, truth) => pair_count(first, second, truth, labels) == 2
    :either(first, second, truth) => pair_count(first, second, truth, labels) >= 1
    :same(first, second) => pair_count(first, second, true, labels) != 1
    :different(first, second) => pair_count(first, second, true, labels) == 1
    :tally(:exactly, number, color) => true_count(cards, cards.size, color, labels) == number
    :tally(:at_least, number, color) => true_count(cards, cards.size, color, labels) >= number
    :tally(:at_most, number, color) => true_count(cards, cards.size, color, labels) <= number
  }
}

pub spec fn speaks_of(sentence: Sentence, cards: Cards, seat: Seat) -> Bool {
  match sentence {
    :one(card, _) => seat == card
    :both(first, second, _) | :either(first, second, _) => seat == first or seat == second
    :same(first, second) | :different(first, second) => seat == first or seat == second
    :tally(_, _, color) => seat < cards.size and cards[seat].color == color
  }
}

// No face of any card speaks of an empty seat.
pub spec fn is_self_contained(cards: Cards) -> Bool {
  every card in cards {
    every seat in cards.size..max_cards {
      not speaks_of(card.front, cards, seat) and not speaks_of(card.back, cards, seat)
    }
  }
}

// A sentence's truth depends only on the cards that it speaks of.
pub proof fn only_subjects_matter(sentence: Sentence, cards: Cards, a: Labels, b: Labels) {
  require every seat in 0..max_cards {
    if speaks_of(sentence, cards, seat) { a.has(seat) == b.has(seat) }
  }

  claim holds(sentence, cards, a) == holds(sentence, cards, b)
}

// A card's label equals the truth of its sentence under the labels. Only the upward face counts.
pub spec fn is_right(layout: Layout, seat: Seat, labels: Labels) -> Bool {
  card = layout.cards.get(seat) else return true
  sentence = if layout.turned.has(seat) { card.back } else { card.front }
  labels.has(seat) == holds(sentence, layout.cards, labels)
}

pub spec fn are_right(layout: Layout, group: CardSet, labels: Labels) -> Bool {
  every seat in 0..layout.cards.size {
    if group.has(seat) { is_right(layout, seat, labels) }
  }
}

// The table agrees with itself.
pub spec fn is_consistent(layout: Layout, labels: Labels) -> Bool {
  every seat in 0..layout.cards.size { is_right(layout, seat, labels) }
}

// The claims range over labels for all eight seats, though the player can only label the cards on
// the table. For a deal's cards, that comes to the same thing.
pub proof fn empty_seats_do_not_matter(layout: Layout, labels: Labels) {
  require is_self_contained(layout.cards)
  claim every seat in 0..layout.cards.size {
    is_right(layout, seat, labels) == is_right(layout, seat, labels.within(layout.everyone()))
  } by {
    only_subjects_matter(
      layout.upward(seat),
      layout.cards,
      labels,
      labels.within(layout.everyone()),
    )
  }
}
