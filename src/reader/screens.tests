// Reads a printed table, and works out what its sentences mean.
import ./phrases { around, cards_in, has, letter, truth_of, words_of }

pub data Screen {
  colors: List<Text> = [],
  labels: List<Text> = [],
  upward: List<Text> = [],
  hidden: List<Text> = [],
  turned: List<Bool> = [],
}

pub fn read_screen(lines: [Text]) -> Screen {
  var screen = Screen {}
  for line in lines {
    if line.cut_text("]  ") is (left, some(sentence)) {
      (name, label) = around(left, "[")
      expect name.words().first() == letter(screen.colors.size)
      screen.colors.push(name.words().list()[1])
      screen.labels.push(label.trim())
      screen.upward.push(sentence)
    }

    if line.cut_text("other side: ") is (mark, some(sentence)) {
      screen.hidden.push(sentence)
      screen.turned.push(mark.trim() == "turned")
    }
  }

  screen
}

pub fn Screen.everyone(self) -> List<Int> { List.filled_by(@colors.size, card => card) }

// Returns every set of cards on the table, starting with the empty one.
pub fn Screen.card_sets(self) -> List<List<Int>> {
  var sets: List<List<Int>> = [[]]
  for card in @everyone() { sets += sets.map(set => set + [card]) }
  sets
}

// The labelings of the whole table.
pub fn Screen.labelings(self) -> List<Int> { List.filled_by(1 << @colors.size, labels => labels) }

pub fn Screen.cards_of_color(self, color: Str) -> List<Int> {
  @everyone().filter(card => @colors[card] == color)
}

// Returns what the screen should show once these cards are turned over.
pub fn Screen.turning(take self, choice: [Int]) -> Screen {
  for card in choice {
    swap(edit @upward[card], edit @hidden[card])
    @turned[card] = true
  }

  self
}

// Returns the cards whose face or label is different on the two screens.
pub fn Screen.changed(self, after: Screen) -> List<Int> {
  @everyone()
    .filter(card => @turned[card] != after.turned[card] or @labels[card] != after.labels[card])
}

// Returns the color that the card's upward sentence counts, if it's a tally.
pub fn Screen.tallied_color(self, card: Int) -> Text? {
  words_of(@upward[card]).first_where(word => @colors.has(word))
}

// Returns the cards that the card's upward sentence speaks of.
pub fn Screen.subjects(self, card: Int) -> List<Int> {
  color = @tallied_color(card) else return cards_in(@upward[card])
  @cards_of_color(color)
}

// Returns the truth of the card's upward sentence under each of the labelings. Every word has to be
// understood, and a card that's called a neighbor has to be one.
pub fn Screen.meaning(self, speaker: Int, labelings: [Int]) -> List<Bool> {
  sentence = @upward[speaker]
  named = cards_in(sentence)
  neighbors = [(speaker + 1) % @colors.size, (speaker + @colors.size - 1) % @colors.size]
  var words = words_of(sentence)
  if words[0] == "My" {
    expect words[1] == if named.size == 1 { "neighbor" } else { "neighbors" }
    expect not named.is_empty() and named.all(card => neighbors.has(card))
    words.remove_range(0, 2)
  }

  expect not named.has(speaker) and Set.of(named).size == named.size
  labelings.map(labels => match words {
    [a, "is", truth] => has(labels, @card(a)) == truth_of(truth)
    [a, "and", b, "are", "both", truth] =>
      [@card(a), @card(b)].all(card => has(labels, card) == truth_of(truth))
    ["At", "least", "one", "of", a, "and", b, "is", truth] =>
      [@card(a), @card(b)].any(card => has(labels, card) == truth_of(truth))
    [a, "and", b, "have", "the", "same", "label"] => has(labels, @card(a)) == has(labels, @card(b))
    [a, "and", b, "have", "different", "labels"] => has(labels, @card(a)) != has(labels, @card(b))
    ["Exactly", ..] => @excess(words[1..], labels) == 0
    ["At", "least", ..] => @excess(words[2..], labels) >= 0
    ["At", "most", ..] => @excess(words[2..], labels) <= 0
    else => panic("can't read '{sentence}'")
  })
}

// Returns the card that a word names, which has to be on the table.
fn Screen.card(self, word: Str) -> Int {
  card = Int(word[0]) - 'A'
  expect word.size == 1 and 0 <= card < @colors.size
  card
}

// Takes words such as "two red cards are true", and returns how many more than that are true.
fn Screen.excess(self, words: [Text], labels: Int) -> Int {
  (number, color) = match words {
    ["one", color, "card", "is", "true"] => (1, color)
    ["two", color, "cards", "are", "true"] => (2, color)
    ["three", color, "cards", "are", "true"] => (3, color)
    else => panic("can't read '{words}'")
  }

  expect @colors.has(color)
  @cards_of_color(color).count(card => has(labels, card)) - number
}
