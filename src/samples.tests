// Small tables that several modules' tests use.
import ./cards { Card, Layout, Sentence }

// Returns red cards that say the same on both faces.
pub fn layout_of(sentences: [Sentence]) -> Layout {
  Layout { cards: sentences.map(sentence => Card { color: :red, front: sentence, back: sentence }) }
}
