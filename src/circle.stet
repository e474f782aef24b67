// A paradox that the player has been shown, and whether it's still on the table.
import ./cards { CardSet, Cards, Layout, max_cards }
import ./paradox { is_contradiction, is_paradox }

// `turned` has only cited cards, so two circles are equal if their cards and faces are.
pub data Circle { cited: CardSet, turned: CardSet }

pub fn Circle.of(layout: Layout, cited: CardSet) -> Circle {
  claim result.cited == cited and result.is_standing(layout)
  claim if is_contradiction(layout, cited) { result.is_contradiction_in(layout.cards) }

  Circle { cited, turned: layout.turned.within(cited) }
}

// Whether every cited card shows the face that it had then.
pub fn Circle.is_standing(self, layout: Layout) -> Bool {
  claim if result and @is_contradiction_in(layout.cards) { is_paradox(layout) }

  layout.turned.within(@cited) == @turned
}

// With the faces that they had then, the cited cards can't all be labeled consistently.
pub spec fn Circle.is_contradiction_in(self, cards: Cards) -> Bool {
  is_contradiction(Layout { cards, turned: @turned }, @cited)
}

pub proof fn stands_while_its_faces_show(then: Layout, cited: CardSet, now: Layout) {
  claim Circle.of(then, cited).is_standing(now) == every seat in 0..max_cards {
    if cited.has(seat) { now.turned.has(seat) == then.turned.has(seat) }
  }
}
