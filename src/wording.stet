// Puts cards and tables into English.
import unicode/wrapping
import ./cards { Bound, CardSet, Cards, Layout, Seat, Sentence }
import ./game { Game }

pub fn letter(seat: Seat) -> Char { Char('A' + u8(seat)) }

// Returns "A C D", as it's typed in a command.
pub fn letters(set: CardSet) -> Text { set.seats().map(seat => "{letter(seat)}").join(" ") }

// Returns "A", "A and C" or "A, C and D".
pub fn names(set: CardSet) -> Text {
  seats = set.seats()
  var text = ""
  for index, seat in seats {
    if index > 0 {
      text.add(if index == seats.size - 1 { " and " } else { ", " })
    }

    text.push_char(letter(seat))
  }

  text
}

// Returns "A true", or "A and C true and D false".
pub fn labeling(trues: CardSet, falses: CardSet) -> Text {
  var parts = List<Text>()
  if not trues.is_empty() { parts.push("{names(trues)} true") }
  if not falses.is_empty() { parts.push("{names(falses)} false") }
  parts.join(" and ")
}

table bound_words(bound: Bound) -> Str {
  :exactly  => "Exactly"
  :at_least => "At least"
  :at_most  => "At most"
}

const number_words: List<Text> = ["zero", "one", "two", "three", "four"]

// The cards lie in a ring, so the last is next to the first.
fn are_neighbors(a: Seat, b: Seat, cards: Cards) -> Bool {
  gap = (a - b).abs()
  gap > 0 and (gap == 1 or gap == cards.size - 1)
}

fn pair(first: Seat, second: Seat, speaker: Seat, cards: Cards) -> Text {
  letters = "{letter(first)} and {letter(second)}"
  if are_neighbors(first, speaker, cards) and are_neighbors(second, speaker, cards) {
    "My neighbors {letters}"
  } else {
    letters
  }
}

// Returns the sentence as it's printed on the card at `speaker`.
pub fn sentence(said: Sentence, speaker: Seat, cards: Cards) -> Text {
  match said {
    :one(card, truth) if are_neighbors(card, speaker, cards) =>
      "My neighbor {letter(card)} is {truth}."
    :one(card, truth) => "{letter(card)} is {truth}."
    :both(first, second, truth) => "{pair(first, second, speaker, cards)} are both {truth}."
    :either(first, second, truth) =>
      "At least one of {letter(first)} and {letter(second)} is {truth}."
    :same(first, second) => "{pair(first, second, speaker, cards)} have the same label."
    :different(first, second) => "{pair(first, second, speaker, cards)} have different labels."
    :tally(bound, number, color) => {
      amount = number_words.get(number) else "{number}"
      noun = if number == 1 { "card is" } else { "cards are" }
      "{bound_words(bound)} {amount} {color.name} {noun} true."
    }
  }
}

// Returns two lines for each card: the face that counts, and the one underneath.
pub fn table_lines(game: Game) -> List<Text> {
  layout = game.layout()
  var lines = List<Text>()
  for seat in 0..layout.cards.size {
    lines.push(upward_line(layout, seat, game.label_of(seat)))
    lines.push(hidden_line(layout, seat))
  }

  lines
}

fn upward_line(layout: Layout, seat: Seat, label: Bool?) -> Text {
  color = layout.cards[seat].color.name
  mark = if label is some(truth) { "{truth}".pad_end(5) } else { "  ?  " }
  upward = sentence(layout.upward(seat), seat, layout.cards)
  "  {letter(seat)}  {color.pad_end(4)}  [{mark}]  {upward}"
}

fn hidden_line(layout: Layout, seat: Seat) -> Text {
  card = layout.cards[seat]
  is_turned = layout.turned.has(seat)
  mark = if is_turned { "turned" } else { "" }
  hidden = sentence(if is_turned { card.front } else { card.back }, seat, layout.cards)
  "     {mark.pad_end(17)}other side: {hidden}"
}

const screen_width = 80

// Breaks a line that's too long for the screen. Its later rows are indented further than its first.
pub fn fit_to_screen(line: Str) -> List<Text> {
  if line.size <= screen_width { return [line] }
  words = line.trim_start()
  indent = " ".repeat(line.size - words.size)
  width = screen_width - indent.size - 2
  var rows = wrapping.at_spaces(words, F64(width), word => F64(word.size))
  for index, edit row in rows {
    row = if index == 0 { "{indent}{row}" } else { "{indent}  {row}" }
  }

  rows
}
