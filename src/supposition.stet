// Follows the labels that the player supposes, as far as they lead with no further supposition.
import ./cards { CardSet, Labels, Layout, Seat, is_consistent, is_right, is_self_contained }
import ./walk {
  Known, cannot_be_right, consequences, extends, follows, is_coherent, is_easy_to_read,
  is_one_thought,
}

// The card's sentence settles more labels.
pub data Step { card: Seat, before: Known, after: Known }

pub data Supposition {
  given: Known,
  steps: List<Step>,
  known: Known,  // the labels that were given or deduced
  clash: Seat?,  // the card that then can't be right, if there is one
}

pub fn Supposition.open_cards(self, layout: Layout) -> CardSet {
  layout.everyone().without(@known.cards())
}

pub fn follow(layout: Layout, given: Known) -> Supposition {
  proved require is_self_contained(layout.cards) and given.cards().is_on_table(layout.cards)
  claim result.given == given and extends(result.known, given)

  // It never rules out a labeling that works and fits what was supposed.
  claim every labels: Labels {
    if given.allows(labels) and is_consistent(layout, labels) {
      result.clash is none and result.known.allows(labels)
    }
  }

  // Its steps and its contradiction are of the kinds that a walk has, so the same words tell them.
  claim every step in result.steps { is_sound(step, layout) }
  claim if result.clash is some(card) { is_clash(layout, card, result.known) }
  claim if result.clash is none { can_be_kept(layout, result.known) }
  claim terminates

  var known = given, steps = List<Step>()
  loop {
    invariant known.cards().is_on_table(layout.cards) and extends(known, given)

    // No step has lost a labeling that works.
    invariant every labels: Labels {
      if given.allows(labels) and is_consistent(layout, labels) { known.allows(labels) }
    }

    decreases walk.unknown_count(known)

    if first_clash(layout, known) is some(card) {
      return Supposition { given, steps, known, clash: card }
    }

    proof no_clash_can_be_kept(layout, known)
    step = first_step(layout, known) else return Supposition { given, steps, known, clash: none }
    proof walk.learning_shrinks(known, step.after)
    proof step_stays_on_table(layout, step)
    steps.push(step)
    known = step.after
  }
}

fn first_clash(layout: Layout, known: Known) -> Seat? {
  claim if result is some(card) { is_clash(layout, card, known) }
  claim every card in 0..(result else layout.cards.size) { not is_clash(layout, card, known) }

  for card in 0..layout.cards.size {
    if known.cards().has(card) and consequences(layout, card, known) is none { return card }
  }

  none
}

fn first_step(layout: Layout, known: Known) -> Step? {
  claim if result is some(step) { step.before == known and is_sound(step, layout) }

  for card in 0..layout.cards.size {
    if not is_easy_to_read(layout, card, known) { continue }
    if consequences(layout, card, known) is some(after) and after != known {
      proof walk.easy_step_is_one_thought(layout, card, known, after)
      return Step { card, before: known, after }
    }
  }

  none
}

spec fn is_sound(step: Step, layout: Layout) -> Bool {
  step.card < layout.cards.size
    and not cannot_be_right(layout, step.card, step.before)
    and follows(layout, step.card, step.before, step.after)
    and is_one_thought(layout, step.card, step.before, step.after)
}

spec fn is_clash(layout: Layout, card: Seat, known: Known) -> Bool {
  known.cards().has(card) and cannot_be_right(layout, card, known)
}

// The labels are for cards on the table, and if no card is left open, they work.
pub spec fn can_be_kept(layout: Layout, known: Known) -> Bool {
  known.cards().is_on_table(layout.cards)
    and if layout.everyone().is_subset_of(known.cards()) { is_consistent(layout, known.trues) }
}

// Labels that are right for the card are still right with every empty seat false, and with every
// one true. So the step can't learn about any of them.
proof fn step_stays_on_table(layout: Layout, step: Step) {
  require is_self_contained(layout.cards),
    step.before.cards().is_on_table(layout.cards),
    is_sound(step, layout)
  claim step.after.cards().is_on_table(layout.cards)

  prove every labels: Labels {
    if step.before.allows(labels) and is_right(layout, step.card, labels) {
      step.after.cards().is_on_table(layout.cards)
    }
  } by {
    spec fewest = labels.within(layout.everyone())
    spec most = Labels { bits: labels.bits | ~layout.everyone().bits }
    cards.empty_seats_do_not_matter(layout, labels)
    cards.empty_seats_do_not_matter(layout, most)  // This carries it from `fewest` to `most`.
    prove most.within(layout.everyone()) == fewest
    prove step.before.allows(fewest) and is_right(layout, step.card, fewest)
    prove step.before.allows(most) and is_right(layout, step.card, most)
    prove step.after.allows(fewest) and step.after.allows(most)
  }
}

proof fn no_clash_can_be_kept(layout: Layout, known: Known) {
  require is_self_contained(layout.cards), known.cards().is_on_table(layout.cards)
  require every card in 0..layout.cards.size { not is_clash(layout, card, known) }
  claim can_be_kept(layout, known)

  if layout.everyone().is_subset_of(known.cards()) {
    prove every card in 0..layout.cards.size { is_right(layout, card, known.trues) } by {
      walk.settled_card_is_right(layout, card, known, layout.everyone())
    }
  }
}
