import ./samples { ring_cards, ring_deal }

expect names(CardSet.of([7])) == "H"
expect names(CardSet.of([0, 2])) == "A and C"
expect names(CardSet.of([0, 2, 3])) == "A, C and D"
expect labeling(CardSet.of([0, 2]), CardSet.of([3])) == "A and C true and D false"
expect labeling(CardSet {}, CardSet.of([3])) == "D false"

fn on_card_a(said: Sentence) -> Text { sentence(said, 0, ring_cards()) }

test "each kind of sentence has its words" {
  expect on_card_a(:one(2, true)) == "C is true."
  expect on_card_a(:both(1, 2, false)) == "B and C are both false."
  expect on_card_a(:either(1, 2, true)) == "At least one of B and C is true."
  expect on_card_a(:same(1, 2)) == "B and C have the same label."
  expect on_card_a(:different(1, 2)) == "B and C have different labels."
  expect on_card_a(:tally(:exactly, 2, :red)) == "Exactly two red cards are true."
  expect on_card_a(:tally(:at_least, 1, :blue)) == "At least one blue card is true."
  expect on_card_a(:tally(:at_most, 3, :blue)) == "At most three blue cards are true."
}

test "the last card is a neighbor of the first" {
  expect on_card_a(:one(3, false)) == "My neighbor D is false."
  expect on_card_a(:same(1, 3)) == "My neighbors B and D have the same label."
}

test "the table shows labels, and a turned card's faces swap" {
  var game = Game.new(ring_deal())
  game.turn(CardSet.of([1]))
  game.label(CardSet.of([0]), true)
  game.label(CardSet.of([1]), false)
  expect table_lines(game).join("\n") == """
      A  red   [true ]  My neighbor B is false.
                          other side: B and C have the same label.
      B  blue  [false]  My neighbors A and C are both true.
         turned           other side: My neighbor C is false.
      C  red   [  ?  ]  A is false.
                          other side: My neighbor B is true.
      D  blue  [  ?  ]  Exactly one red card is true.
                          other side: My neighbor A is true.
    """
}

test "only a long line is broken, and it keeps its indent" {
  expect fit_to_screen("  A  red") == ["  A  red"]
  expect fit_to_screen("    {"word ".repeat(15)}end.")
    == ["    {"word ".repeat(14)}word", "      end."]
}
