fn plain(color: Color, sentence: Sentence) -> Card {
  Card { color, front: sentence, back: sentence }
}

test "a set lists its cards in order, once each" {
  set = CardSet.of([7, 0, 3, 0])
  expect set.seats() == [0, 3, 7] and set.size() == 3
  expect set.without(CardSet.first(4)).seats() == [7]
  expect set.within(CardSet.first(4)).seats() == [0, 3]
  expect CardSet.first(0).is_empty() and CardSet.first(8).size() == 8
}

test "a set is on the table unless it has an empty seat" {
  cards: Cards = List.filled(4, plain(:red, :one(0, true)))
  expect each(CardSet {}, CardSet.of([0, 3]), CardSet.first(4)).is_on_table(cards)
  expect not each(CardSet.of([4]), CardSet.of([0, 7])).is_on_table(cards)
}

// Returns the sentence's truth when neither of A and B is true, then only A, only B, and both.
fn truth_table(sentence: Sentence) -> Text {
  cards: Cards = [plain(:red, sentence), plain(:red, sentence), plain(:blue, sentence)]
  var row = ""
  for bits in 4..8 {  // The blue card is always true.
    row.add(if sentence.is_true(cards, CardSet { bits: u8(bits) }) { "T" } else { "F" })
  }

  row
}

test "each kind of sentence has the right truth table" {
  expect truth_table(:one(0, true)) == "FTFT"
  expect truth_table(:one(1, false)) == "TTFF"
  expect truth_table(:both(0, 1, true)) == "FFFT"
  expect truth_table(:both(0, 1, false)) == "TFFF"
  expect truth_table(:either(0, 1, true)) == "FTTT"
  expect truth_table(:either(0, 1, false)) == "TTTF"
  expect truth_table(:same(0, 1)) == "TFFT"
  expect truth_table(:different(0, 1)) == "FTTF"
  expect truth_table(:tally(:exactly, 1, :red)) == "FTTF"
  expect truth_table(:tally(:at_least, 1, :red)) == "FTTT"
  expect truth_table(:tally(:at_most, 1, :red)) == "TTTF"
  expect truth_table(:tally(:exactly, 1, :blue)) == "TTTT"
}

test "a sentence depends only on its subjects" (sentence: Sentence, cards: Cards, labels: Labels) {
  expect sentence.is_true(cards, labels)
    == sentence.is_true(cards, labels.within(sentence.subjects(cards)))
}

test "only the upward face counts" {
  cards: Cards = [Card { color: :red, front: :one(0, false), back: :one(0, true) }]
  labels = each(CardSet {}, CardSet.of([0]))
  expect not Layout { cards }.agrees(0, labels)
  expect Layout { cards, turned: CardSet.of([0]) }.agrees(0, labels)
}
