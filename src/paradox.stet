// Finds labels that work, or the cards that rule them all out. A table has at most 256 labelings,
// so these searches try every one.
import ./cards { CardSet, Labels, Layout, are_right, is_consistent }

// However the whole table is labeled, one of the cited cards has the wrong label.
pub spec fn is_contradiction(layout: Layout, cited: CardSet) -> Bool {
  every labels: Labels { not are_right(layout, cited, labels) }
}

pub spec fn is_paradox(layout: Layout) -> Bool {
  every labels: Labels { not is_consistent(layout, labels) }
}

// Whether some labeling of the table is right for every card in the group.
fn can_agree(layout: Layout, group: CardSet) -> Bool {
  claim result == not is_contradiction(layout, group)

  for bits in 0..256 {
    invariant every labels: Labels {
      if labels.bits < bits { not are_right(layout, group, labels) }
    }

    if layout.all_agree(group, Labels { bits: u8(bits) }) { return true }
  }

  false
}

// Returns a smallest group of cards that can't all be labeled consistently, or none if the layout
// isn't a paradox.
pub fn smallest_circle(layout: Layout) -> CardSet? {
  claim (result is not none) == is_paradox(layout)
  claim if result is some(circle) { is_contradiction(layout, circle) }
  claim if result is some(circle) {
    every group: CardSet {
      if is_contradiction(layout, group) { circle.size() <= group.size() }
    }
  }

  var smallest = layout.everyone()
  if can_agree(layout, smallest) { return none }

  for bits in 0..256 {
    invariant every group: CardSet {
      if group.bits < bits and is_contradiction(layout, group) { smallest.size() <= group.size() }
    }

    group = CardSet { bits: u8(bits) }
    if group.size() < smallest.size() and not can_agree(layout, group) { smallest = group }
  }

  smallest
}
