// Reads and writes the phrases that name cards and their labels.

// For this player, a card is an Int from 0 for A, and a labeling has that bit set if it's true.
pub fn has(labels: Int, card: Int) -> Bool { (labels >> card) & 1 == 1 }

pub fn words_of(text: Str) -> List<Text> {
  text.replace("'s", "").words().map(word => copy word.trim_chars(ascii_set(".,!")))
}

pub fn around(line: Str, middle: Str) -> (Text, Text) {
  (before, some(after)) = line.cut_text(middle) else panic("expected '{middle}' in '{line}'")
  (before, after)
}

pub fn indent_of(row: Str) -> Int { row.size - row.trim_start().size }

pub fn indented(lines: [Text]) -> List<Text> { lines.map(line => "  {line}") }

pub fn truth_of(word: Str) -> Bool {
  expect word == "true" or word == "false"
  word == "true"
}

pub fn cards_in(text: Str) -> List<Int> {
  words_of(text).filter(word => word.size == 1).map(word => Int(word[0]) - 'A')
}

pub fn letter(card: Int) -> Text { "{Char(u8('A' + card))}" }

pub fn listed(cards: [Int]) -> Text {
  letters = cards.map(letter)
  last = letters.size - 1
  if last == 0 { letters[0] } else { "{letters[..last].join(", ")} and {letters[last]}" }
}

// Returns the labelings that fit a phrase such as "With A and C true and D false".
pub fn fitting(labelings: [Int], phrase: Str) -> List<Int> {
  var left = copy labelings, pending = List<Int>()
  for word in words_of(phrase) {
    if word.size == 1 { pending.push(Int(word[0]) - 'A') }
    if word == "true" or word == "false" {
      left.retain(labels => pending.all(card => has(labels, card) == (word == "true")))
      pending.clear()
    }
  }

  left
}

// Returns a phrase such as "A and C true and D false".
pub fn phrase_for(group: [Int], labels: Int) -> Text {
  parts = [true, false].filter_map(label => {
    alike = group.filter(card => has(labels, card) == label)
    if alike.is_empty() { none } else { "{listed(alike)} {label}" }
  })

  parts.join(" and ")
}
