// Follows the labels that the player supposes, as far as they lead with no further supposition.
import ./cards { Labels, Layout, Seat, is_consistent, is_self_contained }
import ./walk { Known, cannot_be_right, consequences, follows, is_easy_to_read, is_one_thought }

// The card's sentence settles more labels.
pub data Step { card: Seat, before: Known, after: Known }

pub data Supposition {
  given: Known,
  steps: List<Step>,
  known: Known,  // the labels that were given or deduced
  clash: Seat?,  // the card that then can't be right, if there is one
}

pub fn follow(layout: Layout, given: Known) -> Supposition {
  proved require is_self_contained(layout.cards) and is_on_table(layout, given)
  claim result.given == given

  // It never rules out a labeling that works and fits what was supposed.
  claim every labels: Labels {
    if given.allows(labels) and is_consistent(layout, labels) {
      result.clash is none and result.known.allows(labels)
    }
  }

  // Its steps and its contradiction are of the kinds that a walk has, so the same words tell them.
  claim every step in result.steps { is_sound(step, layout) }
  claim if result.clash is some(card) { is_clash(layout, card, result.known) }
  claim if result.clash is none { can_be_kept(layout, result.known) }
  claim terminates

  var known = given, steps = List<Step>()
  loop {
    decreases walk.unknown_count(known)

    if first_clash(layout, known) is some(card) {
      return Supposition { given, steps, known, clash: card }
    }

    step = first_step(layout, known) else return Supposition { given, steps, known, clash: none }
    steps.push(step)
    known = step.after
  }
}

fn first_clash(layout: Layout, known: Known) -> Seat? {
  for card in 0..layout.cards.size {
    if known.cards().has(card) and consequences(layout, card, known) is none { return card }
  }

  none
}

fn first_step(layout: Layout, known: Known) -> Step? {
  for card in 0..layout.cards.size {
    if not is_easy_to_read(layout, card, known) { continue }
    if consequences(layout, card, known) is some(after) and after != known {
      return Step { card, before: known, after }
    }
  }

  none
}

spec fn is_sound(step: Step, layout: Layout) -> Bool {
  follows(layout, step.card, step.before, step.after)
    and is_one_thought(layout, step.card, step.before, step.after)
}

spec fn is_clash(layout: Layout, card: Seat, known: Known) -> Bool {
  known.cards().has(card) and cannot_be_right(layout, card, known)
}

spec fn is_on_table(layout: Layout, known: Known) -> Bool {
  known.cards().without(layout.everyone()).is_empty()
}

// The labels are for cards on the table, and if no card is left open, they work.
pub spec fn can_be_kept(layout: Layout, known: Known) -> Bool {
  is_on_table(layout, known)
    and if layout.everyone().without(known.cards()).is_empty() {
      is_consistent(layout, known.trues)
    }
}
