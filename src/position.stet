// How the cards lie and are labeled, which is what a move changes and an undo puts back.
import ./cards { CardSet, Labels }

// The defaults are the table as it's dealt.
pub data Position {
  turned: CardSet = CardSet {},
  labeled: CardSet = CardSet {},
  labels: Labels = Labels {},
}
