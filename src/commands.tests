test "cards can be named in several ways" {
  line = each("true a c", "TRUE AC", " true  c, a ", "true A and C", "true a c a")
  expect parse(line) == :label(CardSet.of([0, 2]), true)
}

expect parse(" \t") is none
expect parse("turn h") == :turn(CardSet.of([7]))
expect parse("false b") == :label(CardSet.of([1]), false)
expect parse("clear b") == :label(CardSet.of([1]), none)
expect parse("label Tf f t") == :label_all([true, false, false, true])
expect parse("new") == :new(none, none)
expect parse("new 5") == :new(5, none)
expect parse("new 1 4294967295") == :new(1, 4_294_967_295)

test "each word gives its own command" {
  expect parse(each("check", "why")) == :check
  expect parse("keep") == :keep
  expect parse("circles") == :circles
  expect parse("hint") == :hint
  expect parse("show") == :show
  expect parse(each("undo", "UNDO ,")) == :undo(none)
  expect parse("reset") == :reset
  expect parse("next") == :next
  expect parse(each("help", "?")) == :help
  expect parse(each("quit", "exit", "q")) == :quit
}

test "a mistake is named" {
  expect parse("dance") fails :unknown_command
  expect parse(each("check b", "keep A", "circles now")) fails :extra_words
  expect parse(each("turn", "turn i", "true 1", "false é", "clear ,")) fails :bad_cards
  expect parse(each("undo 2", "undo i", "undo and", "undo all")) fails :bad_cards
  expect parse(each("label", "label tx", "label true")) fails :bad_labels
  expect parse(
    each("new 0", "new 6", "new x", "new 1 -1", "new 1 4294967296", "new 1 2 3")
  ) fails :bad_deal
}

test "no line makes the parser panic" (rest: Text) {
  _ = parse(
    "{each("", "turn ", "undo ", "label ", "suppose ", "suppose a true ", "new ", "new 1 ")}{rest}"
  ) catch _ {
    none
  }
}

// Types these words after each command that names cards. They have to be read as just their
// letters' cards, unless one has three or more letters that are repeated or out of order.
fn expect_reading(words: [List<cards.Seat>], gap: Str) {
  typed = words.map(word => word.map(seat => "ABCDEFGH"[seat..seat + 1]).join("")).join(gap)
  if words.any(word => word.size >= 3 and word != Set.of(word).keys().sorted()) {
    for verb in ["turn", "flip", "true", "false", "clear", "undo"] {
      expect parse("{verb} {typed}") fails :bad_cards
    }

    for groups in ["{typed} true", "a true {typed} true", "{typed} are false and a is false"] {
      expect parse("suppose {groups}") fails :bad_supposition
    }

    return
  }

  chosen = CardSet.of(words.flat_map(word => word))
  expect parse("turn {typed}") == :turn(chosen) and parse("flip {typed}") == :turn(chosen)
  expect parse("true {typed}") == :label(chosen, true)
  expect parse("false {typed}") == :label(chosen, false)
  expect parse("clear {typed}") == :label(chosen, none)
  expect parse("undo {typed}") == :undo(chosen)
  expect parse("suppose {typed} true") == :suppose(Known { trues: chosen })
}

// The claims about a move begin once it's parsed, so this checks that it names the cards as typed.
test "a move names just the cards whose letters were typed" (
  earlier: List<cards.Seat>,
  last: cards.Seat,
) {
  seats = earlier + [last]
  expect_reading(seats.map(seat => [seat]), each(" ", ", ", " and "))
  expect_reading([seats], "")
}

type Word = List<cards.Seat> where it.size > 0

test "each word of a line is judged by itself" (words: List<Word>, last: Word) {
  gap = each(" ", ",", " and ")
  expect_reading(words + [last], gap)

  // Most long words are refused, so also try one among words that are all in order.
  in_order = words.map(word => CardSet.of(word).seats())
  expect_reading(in_order + [last] + in_order, gap)
}

test "every word of up to four letters is read as cards or refused, as the rule says" {
  size = each(1..=4)
  for number in 0..(1 << (3 * size)) {
    expect_reading([List.filled_by(size, place => (number >> (3 * place)) & 7)], "")
  }
}

test "any cards can be named in one word, in alphabetical order" {
  for bits in 1..256 { expect_reading([CardSet { bits: u8(bits) }.seats()], "") }
}

test "label keeps its marks in the order typed" (earlier: List<Bool>, last: Bool) {
  labels = earlier + [last]
  typed = labels.map(label => if label { "T" } else { "F" }).join(each("", " ", ","))
  expect parse("label {typed}") == :label_all(labels)
}

test "a supposition can be written in several ways" {
  line = each(
    "suppose A C true B false",
    "SUPPOSE b FALSE ca TRUE",
    "suppose a and c are true, and b is false",
    "suppose a true b false c true a true and",
  )
  expect parse(line) == :suppose(Known { trues: CardSet.of([0, 2]), falses: CardSet.of([1]) })
}

test "a supposition is groups of cards, with one label for each card" {
  unfinished = ["", "is and are", "a", "true", "true a", "a true c", "a true false", "is true"]
  misspelled = ["a t", "atrue", "a is not true", "i true", "1 true", "é true"]
  conflicting = ["a true a false", "ab false bc true", "h true h false"]
  for rests in [unfinished[..], misspelled[..], conflicting[..]] {
    for rest in rests { expect parse("suppose {rest}") fails :bad_supposition }
  }
}

expect parse("true a is") fails :bad_cards
