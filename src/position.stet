// How the cards lie and are labeled, which is what a move changes and an undo puts back.
import ./cards { CardSet, Labels, Seat, max_cards }

// The defaults are the table as it's dealt.
pub data Position {
  turned: CardSet = CardSet {},
  labeled: CardSet = CardSet {},
  labels: Labels = Labels {},
}

// Returns this position, but with the chosen cards' faces and labels as `earlier` has them.
pub fn Position.restoring(self, chosen: CardSet, earlier: Position) -> Position {
  claim every seat in 0..max_cards {
    source = if chosen.has(seat) { earlier } else { self }
    result.turned.has(seat) == source.turned.has(seat)
      and result.label_of(seat) == source.label_of(seat)
  }

  Position {
    turned: @turned.without(chosen).union(earlier.turned.within(chosen)),
    labeled: @labeled.without(chosen).union(earlier.labeled.within(chosen)),
    labels: @labels.without(chosen).union(earlier.labels.within(chosen)),
  }
}

pub spec fn Position.label_of(self, seat: Seat) -> Bool? {
  if @labeled.has(seat) { @labels.has(seat) } else { none }
}
