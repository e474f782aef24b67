// Small tables that several modules' tests use.
import ./cards { Card, CardSet, Cards, Layout, Sentence }
import ./deal { Deal, Repair }

// Returns red cards that say the same on both faces.
pub fn layout_of(sentences: [Sentence]) -> Layout {
  Layout { cards: sentences.map(sentence => Card { color: :red, front: sentence, back: sentence }) }
}

// A, B and C deny one another in a ring, and D counts the red cards. One of its repairs is to turn
// B, and label just A and D true.
pub fn ring_cards() -> Cards {
  [
    Card { color: :red, front: :one(1, false), back: :same(1, 2) },
    Card { color: :blue, front: :one(2, false), back: :both(0, 2, true) },
    Card { color: :red, front: :one(0, false), back: :one(1, true) },
    Card { color: :blue, front: :tally(:exactly, 1, :red), back: :one(0, true) },
  ]
}

pub fn ring_deal() -> Deal {
  repair = Repair { turned: CardSet.of([1]), labels: CardSet.of([0, 3]) }
  Deal.of(ring_cards(), 1, repair) else panic("the sample is a fair deal")
}
