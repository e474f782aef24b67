// Why the search for a walk ends, and always finds one.
part of walk

pub spec fn unknown_count(known: Known) -> Int { max_cards - known.cards().size() }

// No card is known to be both true and false.
pub spec fn is_coherent(known: Known) -> Bool { known.trues.within(known.falses).is_empty() }

pub spec fn extends(after: Known, known: Known) -> Bool {
  known.trues.is_subset_of(after.trues) and known.falses.is_subset_of(after.falses)
}

// The walk is sound, and short enough that counting its steps can't overflow.
spec fn is_answer(walk: Walk, layout: Layout, circle: CardSet, known: Known) -> Bool {
  is_sound(walk, layout, circle, known) and step_count(walk) <= max_steps(unknown_count(known))
}

// Each step leaves fewer cards unknown.
pub proof fn learning_shrinks(known: Known, after: Known) {
  require is_coherent(known), is_coherent(after), extends(after, known), after != known
  claim 0 <= unknown_count(after) < unknown_count(known) <= max_cards
  claim 2 + 2 * max_steps(unknown_count(after)) <= max_steps(unknown_count(known))
}

proof fn supposing_shrinks(known: Known, card: Seat, label: Bool) {
  require is_coherent(known), not known.cards().has(card)

  spec after = known.supposing(card, label)
  claim is_coherent(after)
  claim 0 <= unknown_count(after) < unknown_count(known) <= max_cards
  claim 2 + 2 * max_steps(unknown_count(after)) <= max_steps(unknown_count(known))

  learning_shrinks(known, after)
}

spec fn is_easy(layout: Layout, card: Seat, known: Known) -> Bool {
  known.cards().has(card)
    or is_settled(layout, card, known, true)
    or is_settled(layout, card, known, false)
}

// The labeling that has every unknown card true. `known.trues` is the one that has them all false.
spec fn most_true(known: Known) -> Labels { CardSet { bits: ~known.falses.bits } }

proof fn extremes_are_allowed(known: Known, card: Seat, label: Bool) {
  require is_coherent(known), not known.cards().has(card)

  spec labeled = known.supposing(card, label)
  claim known.allows(labeled.trues) and labeled.trues.has(card) == label
  claim known.allows(most_true(labeled)) and most_true(labeled).has(card) == label
}

proof fn only_one_card_is_learned(known: Known, card: Seat, label: Bool, after: Known) {
  spec labeled = known.supposing(card, label)

  require is_coherent(known), not known.cards().has(card), extends(after, known), after != known
  require after.allows(labeled.trues), after.allows(most_true(labeled))

  claim after == labeled
}

// A card with no label yet can always take the one that its settled sentence gives it.
proof fn settled_card_cannot_clash(layout: Layout, card: Seat, known: Known) {
  require is_coherent(known), is_easy(layout, card, known)
  claim known.cards().has(card) or not cannot_be_right(layout, card, known)

  if not known.cards().has(card) {
    spec label = is_settled(layout, card, known, true)
    extremes_are_allowed(known, card, label)
  }
}

// Such a card is right with every other unknown card false, and with every one true. So the step
// can't learn about any of them.
pub proof fn easy_step_is_one_thought(layout: Layout, card: Seat, known: Known, after: Known) {
  require is_coherent(known), is_easy(layout, card, known), follows(layout, card, known, after)
  require is_coherent(after), extends(after, known), after != known
  claim is_one_thought(layout, card, known, after)

  if not known.cards().has(card) {
    spec label = is_settled(layout, card, known, true)
    extremes_are_allowed(known, card, label)
    only_one_card_is_learned(known, card, label, after)
  }
}

// The search noted what this card speaks of, and found no clash with its label.
spec fn is_passed_over(layout: Layout, card: Seat, known: Known, mentioned: CardSet) -> Bool {
  card < layout.cards.size
    and (every seat in 0..max_cards {
      if speaks_of(layout.upward(card), layout.cards, seat) { mentioned.has(seat) }
    })
    and if known.cards().has(card) { not cannot_be_right(layout, card, known) }
}

// If the circle and all that it speaks of were known, with no clash, those labels would work. So
// there's always a card left to suppose.
proof fn something_is_unknown(
  layout: Layout,
  circle: CardSet,
  known: Known,
  mentioned: CardSet,
  candidates: [Seat],
) {
  require is_ruled_out(layout, circle, known), is_coherent(known)
  require every card in 0..layout.cards.size {
    if circle.has(card) { is_passed_over(layout, card, known, mentioned) }
  }

  require every seat in 0..max_cards {
    if circle.has(seat) or mentioned.has(seat) { candidates.has(seat) }
  }

  claim any card in candidates { not known.cards().has(card) }

  if every card in candidates { known.cards().has(card) } {
    prove every card in 0..layout.cards.size {
      if circle.has(card) { is_right(layout, card, known.trues) }
    } by {
      settled_card_is_right(layout, card, known, mentioned)
    }
  }
}

pub proof fn settled_card_is_right(layout: Layout, card: Seat, known: Known, mentioned: CardSet) {
  require is_passed_over(layout, card, known, mentioned), known.cards().has(card)
  require every seat in 0..max_cards {
    if mentioned.has(seat) { known.cards().has(seat) }
  }

  claim is_right(layout, card, known.trues)

  prove every labels: Labels {
    if known.allows(labels) {
      is_right(layout, card, labels) == is_right(layout, card, known.trues)
    }
  } by {
    cards.only_subjects_matter(layout.upward(card), layout.cards, labels, known.trues)
  }
}
