// Builds the argument that shows why a circle of cards can't be labeled, at all or as supposed.
part walk_proofs

import ./cards { CardSet, Labels, Layout, Seat, are_right, holds, is_right, max_cards, speaks_of }

// The labels that an argument has supposed or deduced so far.
pub data Known { trues: CardSet = CardSet {}, falses: CardSet = CardSet {} }

pub type Walk =
  | clash(card: Seat)                             // The card's sentence disagrees with its label.
  | deduce(card: Seat, after: Known, rest: Walk)  // The card's sentence settles more labels.
  | suppose(card: Seat, if_true: Walk, if_false: Walk)

pub fn Known.cards(self) -> CardSet { @trues.union(@falses) }

pub spec fn Known.label_of(self, card: Seat) -> Bool? {
  if @cards().has(card) { @trues.has(card) } else { none }
}

pub fn Known.supposing(self, card: Seat, label: Bool) -> Known {
  if label {
    Known { ..self, trues: @trues.including(card) }
  } else {
    Known { ..self, falses: @falses.including(card) }
  }
}

pub fn Known.allows(self, labels: Labels) -> Bool {
  @trues.is_subset_of(labels) and @falses.within(labels).is_empty()
}

// Keeps only the labels that these share.
fn Known.shared_with(self, labels: Labels) -> Known {
  claim result.allows(labels)
  claim every other: Labels {
    if @allows(other) { result.allows(other) }
  }

  Known { trues: @trues.within(labels), falses: @falses.without(labels) }
}

// The number of steps in the walk, counting each supposition as one.
pub fn Walk.length(self) -> Int {
  proved require step_count(self) <= max_steps(max_cards)
  claim result == step_count(self)
  claim never panics except ["deep recursion"]

  match self {
    :clash(_) => 1
    :deduce(_, _, rest) => 1 + rest.length()
    :suppose(_, if_true, if_false) => 2 + if_true.length() + if_false.length()
  }
}

pub spec fn step_count(walk: Walk) -> Int {
  claim result >= 1

  match walk {
    :clash(_) => 1
    :deduce(_, _, rest) => 1 + step_count(rest)
    :suppose(_, if_true, if_false) => 2 + step_count(if_true) + step_count(if_false)
  }
}

// The longest that a walk can be while this many cards are unknown, which is if it supposes each.
pub spec fn max_steps(unknown: Int) -> Int {
  if unknown <= 0 { 1 } else { 2 + 2 * max_steps(unknown - 1) }
}

// Each step uses one card of the circle and follows from what's known by then, and each branch ends
// in a card whose label is known, and can't be right.
pub spec fn is_sound(walk: Walk, layout: Layout, circle: CardSet, known: Known) -> Bool {
  match walk {
    :clash(card) =>
      circle.has(card) and known.cards().has(card) and cannot_be_right(layout, card, known)
    :deduce(card, after, rest) => circle.has(card)
      and follows(layout, card, known, after)
      and is_one_thought(layout, card, known, after)
      and is_sound(rest, layout, circle, after)
    :suppose(card, if_true, if_false) => not known.cards().has(card)
      and is_sound(if_true, layout, circle, known.supposing(card, true))
      and is_sound(if_false, layout, circle, known.supposing(card, false))
  }
}

pub spec fn cannot_be_right(layout: Layout, card: Seat, known: Known) -> Bool {
  every labels: Labels {
    if known.allows(labels) { not is_right(layout, card, labels) }
  }
}

pub spec fn follows(layout: Layout, card: Seat, known: Known, after: Known) -> Bool {
  every labels: Labels {
    if known.allows(labels) and is_right(layout, card, labels) { after.allows(labels) }
  }
}

// A step learns something, in one of the two ways that can be told: from the card's known label, or
// from a sentence whose truth is settled, which gives the card its label and nothing else.
pub spec fn is_one_thought(layout: Layout, card: Seat, known: Known, after: Known) -> Bool {
  is_coherent(after)
    and extends(after, known)
    and after != known
    and (known.cards().has(card)
      or (is_settled(layout, card, known, after.trues.has(card))
        and after == known.supposing(card, after.trues.has(card))))
}

// What's known is enough to give the card's sentence this truth.
spec fn is_settled(layout: Layout, card: Seat, known: Known, truth: Bool) -> Bool {
  card < layout.cards.size and every labels: Labels {
    if known.allows(labels) { holds(layout.upward(card), layout.cards, labels) == truth }
  }
}

// A sound walk never rules out labels that work.
pub proof fn sound_walk_refutes(
  walk: Walk,
  layout: Layout,
  circle: CardSet,
  known: Known,
  labels: Labels,
) {
  require is_sound(walk, layout, circle, known), known.allows(labels)
  claim not are_right(layout, circle, labels)
}

// No labeling that fits what's known is right for all of these cards.
pub spec fn is_ruled_out(layout: Layout, circle: CardSet, known: Known) -> Bool {
  every labels: Labels {
    if known.allows(labels) { not are_right(layout, circle, labels) }
  }
}

// The card's other label can be supposed, and then no labeling of the table works.
pub spec fn is_forced(layout: Layout, known: Known, card: Seat, label: Bool) -> Bool {
  other = known.supposing(card, not label)
  is_coherent(other) and is_ruled_out(layout, layout.everyone(), other)
}

// Returns a walk of the fewest steps from what's known.
pub fn through(layout: Layout, circle: CardSet, known: Known = Known {}) -> Walk {
  proved require is_ruled_out(layout, circle, known) and is_coherent(known)
  claim is_sound(result, layout, circle, known)
  claim step_count(result) <= max_steps(max_cards)

  // Every contradiction gets its walk. Each level of the recursion settles at least one card.
  claim terminates
  claim never panics except ["deep recursion"]

  var found = Map<Known, Walk>()
  shortest(layout, circle, known, edit found)
}

// `found` keeps the answer for each state of knowledge, of which there are at most 3 to the 8th.
fn shortest(layout: Layout, circle: CardSet, known: Known, edit found: Map<Known, Walk>) -> Walk {
  proved require is_ruled_out(layout, circle, known) and is_coherent(known)
  proved require every start, walk in found { is_answer(walk, layout, circle, start) }
  claim every start, walk in found { is_answer(walk, layout, circle, start) }
  claim is_answer(result, layout, circle, known)
  claim never panics except ["deep recursion"]
  decreases unknown_count(known)

  if found.get(known) is some(walk) { return walk }

  var options = List<Walk>(), mentioned = CardSet {}
  for card in 0..layout.cards.size {
    // This is why the loop below finds a card to suppose.
    invariant every seat in 0..card {
      if circle.has(seat) { is_passed_over(layout, seat, known, mentioned) }
    }

    if not circle.has(card) { continue }
    mentioned = mentioned.union(layout.upward(card).subjects(layout.cards))
    if not is_easy_to_read(layout, card, known) { continue }
    proof settled_card_cannot_clash(layout, card, known)
    after = consequences(layout, card, known) else return :clash(card)
    if after != known {
      proof easy_step_is_one_thought(layout, card, known, after)
      proof learning_shrinks(known, after)
      options.push(:deduce(card, after, shortest(layout, circle, after, edit found)))
    }
  }

  // A tie goes to the earlier option, so the circle's own cards come before those that they
  // mention.
  candidates = circle.seats() + mentioned.without(circle).seats()
  proof something_is_unknown(layout, circle, known, mentioned, candidates)
  for at, card in candidates {
    invariant every walk in options { is_answer(walk, layout, circle, known) }
    invariant if options.is_empty() {
      every done in candidates[..at] { known.cards().has(done) }
    }

    if known.cards().has(card) { continue }
    proof supposing_shrinks(known, card, true)
    proof supposing_shrinks(known, card, false)
    if_true = shortest(layout, circle, known.supposing(card, true), edit found)
    if_false = shortest(layout, circle, known.supposing(card, false), edit found)
    options.push(:suppose(card, if_true, if_false))
  }

  // The claim that this never panics rules out an empty list.
  best = options.min_by(walk => walk.length()) else panic("the circle isn't a contradiction")
  found[known] = best
  best
}

// A step goes from a card's label to what it speaks of, or from the truth of its sentence to its
// label. Anything subtler is left to a supposition, which spells it out.
pub fn is_easy_to_read(layout: Layout, card: Seat, known: Known) -> Bool {
  require card < layout.cards.size
  claim if known.cards().has(card) { result }
  claim if result { is_easy(layout, card, known) }

  if known.cards().has(card) { return true }

  var can_be_true = false, can_be_false = false
  for bits in 0..256 {
    invariant every labels: Labels {
      if labels.bits < bits and known.allows(labels) {
        if holds(layout.upward(card), layout.cards, labels) { can_be_true } else { can_be_false }
      }
    }

    labels = Labels { bits: u8(bits) }
    if not known.allows(labels) { continue }
    if layout.upward(card).is_true(layout.cards, labels) {
      can_be_true = true
    } else {
      can_be_false = true
    }
  }

  can_be_true != can_be_false
}

// Returns all that's known once this card has to agree with its label, or none if it can't.
pub fn consequences(layout: Layout, card: Seat, known: Known) -> Known? {
  require card < layout.cards.size
  claim if result is some(after) {
    follows(layout, card, known, after)
  } else {
    cannot_be_right(layout, card, known)
  }

  // It loses nothing that was known, and doesn't miss a clash.
  claim if result is some(after) {
    is_coherent(after) and extends(after, known) and not cannot_be_right(layout, card, known)
  }

  everyone = CardSet.first(max_cards)
  var common = Known { trues: everyone, falses: everyone }, is_possible = false
  for bits in 0..256 {
    invariant every labels: Labels {
      if labels.bits < bits and known.allows(labels) and is_right(layout, card, labels) {
        is_possible and common.allows(labels)
      }
    }

    invariant extends(common, known)
    invariant if is_possible {
      is_coherent(common) and not cannot_be_right(layout, card, known)
    }

    labels = Labels { bits: u8(bits) }
    if known.allows(labels) and layout.agrees(card, labels) {
      common = common.shared_with(labels)
      is_possible = true
    }
  }

  if is_possible { common } else { none }
}
