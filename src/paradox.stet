// Finds labels that work, or the cards that rule them all out. A table has at most 256 labelings,
// so these searches try every one.
import ./cards { CardSet, Labels, Layout, are_right, is_consistent, is_self_contained }

// However the whole table is labeled, one of the cited cards has the wrong label.
pub spec fn is_contradiction(layout: Layout, cited: CardSet) -> Bool {
  every labels: Labels { not are_right(layout, cited, labels) }
}

pub spec fn is_paradox(layout: Layout) -> Bool {
  every labels: Labels { not is_consistent(layout, labels) }
}

spec fn is_solution(layout: Layout, labels: Labels) -> Bool {
  labels.is_on_table(layout.cards) and is_consistent(layout, labels)
}

pub spec fn is_solvable(layout: Layout) -> Bool {
  any labels: Labels { is_solution(layout, labels) }
}

// A table that isn't a paradox has labels that work, and that the player can give.
pub proof fn can_be_labeled(layout: Layout) {
  require is_self_contained(layout.cards), not is_paradox(layout)
  claim is_solvable(layout)

  prove every labels: Labels {
    if is_consistent(layout, labels) { is_solvable(layout) }
  } by {
    cards.empty_seats_do_not_matter(layout, labels)
    prove is_solution(layout, labels.within(layout.everyone()))
  }
}

// The player is told that no labels can work until a cited card shows its other side.
pub proof fn a_cited_card_has_to_turn(layout: Layout, cited: CardSet, turned: CardSet) {
  require is_contradiction(layout, cited), turned.within(cited) == layout.turned.within(cited)
  claim is_paradox(Layout { ..layout, turned })
}

// Whether some labeling of the table is right for every card in the group.
fn can_agree(layout: Layout, group: CardSet) -> Bool {
  claim result == not is_contradiction(layout, group)

  for bits in 0..256 {
    invariant every labels: Labels {
      if labels.bits < bits { not are_right(layout, group, labels) }
    }

    if layout.all_agree(group, Labels { bits: u8(bits) }) { return true }
  }

  false
}

// No other way of labeling the cards on the table works.
pub spec fn has_no_rival(layout: Layout, labels: Labels) -> Bool {
  every other: Labels {
    if is_consistent(layout, other) { other.within(layout.everyone()) == labels }
  }
}

pub fn other_labels_work(layout: Layout, labels: Labels) -> Bool {
  claim result == not has_no_rival(layout, labels)

  everyone = layout.everyone()
  for bits in 0..256 {
    invariant every tried: Labels {
      if tried.bits < bits and is_consistent(layout, tried) { tried.within(everyone) == labels }
    }

    other = Labels { bits: u8(bits) }
    if other.within(everyone) != labels and layout.all_agree(everyone, other) { return true }
  }

  false
}

// Returns a smallest group of cards that can't all be labeled consistently, or none if the layout
// isn't a paradox.
pub fn smallest_circle(layout: Layout) -> CardSet? {
  claim (result is not none) == is_paradox(layout)
  claim if result is some(circle) { is_contradiction(layout, circle) }
  claim if result is some(circle) { not circle.is_empty() and circle.is_on_table(layout.cards) }

  claim if result is some(circle) {
    every group: CardSet {
      if is_contradiction(layout, group) { circle.size() <= group.size() }
    }
  }

  var smallest = layout.everyone()
  if can_agree(layout, smallest) { return none }

  for bits in 0..256 {
    invariant every group: CardSet {
      if group.bits < bits and is_contradiction(layout, group) { smallest.size() <= group.size() }
    }

    group = CardSet { bits: u8(bits) }
    if group.size() < smallest.size() and not can_agree(layout, group) {
      // Without its empty seats, the group would be a smaller contradiction that was tried earlier.
      proof empty_seats_add_nothing(layout, group)
      smallest = group
    }
  }

  smallest
}

proof fn empty_seats_add_nothing(layout: Layout, group: CardSet) {
  require is_contradiction(layout, group)

  spec seated = group.within(layout.everyone())
  claim is_contradiction(layout, seated)
  claim group.is_on_table(layout.cards)
    or (seated.bits < group.bits and seated.size() < group.size())
}
