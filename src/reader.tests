// A player who knows only the English on the screen. It shares no logic with the game, so it checks
// that the words mean what the game takes them to mean.
import ./commands
import ./dealer { DealId }
import ./session { Session }

// In this file, a labeling or a choice of cards is an Int with bit 0 for card A.
fn has(mask: Int, card: Int) -> Bool { (mask >> card) & 1 == 1 }

data Screen { colors: List<Text>, upward: List<Text>, hidden: List<Text> }

fn read_screen(lines: [Text]) -> Screen {
  var screen = Screen { colors: [], upward: [], hidden: [] }
  for line in lines {
    if line.cut_text("]  ") is (left, some(sentence)) {
      screen.colors.push(left.words().list()[1])
      screen.upward.push(sentence)
    }

    if line.cut_text("other side: ") is (_, some(sentence)) { screen.hidden.push(sentence) }
  }

  screen
}

fn words_of(text: Str) -> List<Text> {
  text.replace("'s", "").words().map(word => copy word.trim_chars(ascii_set(".,!")))
}

fn cards_in(text: Str) -> List<Int> {
  words_of(text).filter(word => word.size == 1).map(word => Int(word[0]) - 'A')
}

fn letter(card: Int) -> Text { "{Char(u8('A' + card))}" }

fn listed(cards: [Int]) -> Text {
  letters = cards.map(letter)
  last = letters.size - 1
  if last == 0 { letters[0] } else { "{letters[..last].join(", ")} and {letters[last]}" }
}

fn Screen.everyone(self) -> List<Int> { List.filled_by(@colors.size, card => card) }

// The labelings of the whole table.
fn Screen.labelings(self) -> List<Int> { List.filled_by(1 << @colors.size, labels => labels) }

// Returns the card that a word names, which has to be on the table.
fn Screen.card(self, word: Str) -> Int {
  card = Int(word[0]) - 'A'
  expect word.size == 1 and 0 <= card < @colors.size
  card
}

fn Screen.cards_of_color(self, color: Str) -> List<Int> {
  @everyone().filter(card => @colors[card] == color)
}

fn truth_of(word: Str) -> Bool {
  expect word == "true" or word == "false"
  word == "true"
}

// Returns the truth of the card's upward sentence under each labeling. Every word has to be
// understood, and a card that's called a neighbor has to be one.
fn Screen.meaning(self, speaker: Int) -> List<Bool> {
  sentence = @upward[speaker]
  named = cards_in(sentence)
  neighbors = [(speaker + 1) % @colors.size, (speaker + @colors.size - 1) % @colors.size]
  var words = words_of(sentence)
  if words[0] == "My" {
    expect words[1] == if named.size == 1 { "neighbor" } else { "neighbors" }
    expect not named.is_empty() and named.all(card => neighbors.has(card))
    words.remove_range(0, 2)
  }

  expect not named.has(speaker) and Set.of(named).size == named.size
  @labelings().map(labels => match words {
    [a, "is", truth] => has(labels, @card(a)) == truth_of(truth)
    [a, "and", b, "are", "both", truth] =>
      [@card(a), @card(b)].all(card => has(labels, card) == truth_of(truth))
    ["At", "least", "one", "of", a, "and", b, "is", truth] =>
      [@card(a), @card(b)].any(card => has(labels, card) == truth_of(truth))
    [a, "and", b, "have", "the", "same", "label"] => has(labels, @card(a)) == has(labels, @card(b))
    [a, "and", b, "have", "different", "labels"] => has(labels, @card(a)) != has(labels, @card(b))
    ["Exactly", ..] => @excess(words[1..], labels) == 0
    ["At", "least", ..] => @excess(words[2..], labels) >= 0
    ["At", "most", ..] => @excess(words[2..], labels) <= 0
    else => panic("can't read '{sentence}'")
  })
}

// Takes words such as "two red cards are true", and returns how many more than that are true.
fn Screen.excess(self, words: [Text], labels: Int) -> Int {
  (number, color) = match words {
    ["one", color, "card", "is", "true"] => (1, color)
    ["two", color, "cards", "are", "true"] => (2, color)
    ["three", color, "cards", "are", "true"] => (3, color)
    else => panic("can't read '{words}'")
  }

  expect @colors.has(color)
  @cards_of_color(color).count(card => has(labels, card)) - number
}

// Returns the labelings under which each card of the group has the right label.
fn Screen.working(self, group: [Int]) -> List<Int> {
  var left = @labelings()
  for card in group {
    truth = @meaning(card)
    left.retain(labels => truth[labels] == has(labels, card))
  }

  left
}

// Returns the labelings that fit a phrase such as "With A and C true and D false".
fn fitting(labelings: [Int], phrase: Str) -> List<Int> {
  var left = copy labelings, pending = List<Int>()
  for word in words_of(phrase) {
    if word.size == 1 { pending.push(Int(word[0]) - 'A') }
    if word == "true" or word == "false" {
      left.retain(labels => pending.all(card => has(labels, card) == (word == "true")))
      pending.clear()
    }
  }

  left
}

fn around(line: Str, middle: Str) -> (Text, Text) {
  (before, some(after)) = line.cut_text(middle) else panic("expected '{middle}' in '{line}'")
  (before, after)
}

// Follows one branch of a walk to its contradiction. `left` has the labelings that are still in
// question. Each step has to rest on what's known, and to follow from just the facts that it names.
fn Screen.follow(self, edit steps: Deque<Text>, cited: [Int], take left: List<Int>) {
  loop {
    line = steps.pop_front() else panic("the walk stops short")
    if line.starts_with("Suppose") {
      (name, _) = around(line.trim_prefix("Suppose "), " is true.")
      @follow(edit steps, cited, fitting(left, "{name} true"))
      expect steps.pop_front() == "Suppose instead that {name} is false."
      @follow(edit steps, cited, fitting(left, "{name} false"))
      return
    }

    claim_holds = line.contains("claim holds")
    if line.contains(" makes ") {
      (given, learned) = around(line, " makes ")
      card = cards_in(given)[0]
      expect cited.has(card) and fitting(left, given) == left
      expect left.all(labels => has(labels, card) == claim_holds)
      possible = fitting(@working([card]), given)
      expect fitting(possible, learned) == possible
      left = fitting(left, learned)
      continue
    }

    is_last = line.ends_with("Contradiction!")
    (reason, label) = around(line, if is_last { ", yet " } else { ", so " })
    card = cards_in(reason).last() else panic("no card")
    truth = @meaning(card)
    expect cited.has(card) and cards_in(label) == [card] and fitting(left, reason) == left
    expect fitting(@labelings(), reason).all(labels => truth[labels] == claim_holds)
    expect label.contains("true") == (claim_holds != is_last)
    if is_last {
      expect fitting(left, label) == left
      return
    }

    left = fitting(left, label)
  }
}

// A quote repeats the card's sentence, and a tally's also lists every card of its color.
fn Screen.quote(self, card: Int) -> Text {
  quoted = "  {letter(card)} claims: {@upward[card]}"
  color = words_of(@upward[card]).first_where(word => @colors.has(word)) else return quoted
  "{quoted} ({listed(@cards_of_color(color))} are {color}.)"
}

fn Screen.check_paradox(self, reply: [Text]) {
  cited = cards_in(reply[0])
  together = if cited.size == 2 { "both" } else { "all" }
  expect reply[0] == "Paradox! {listed(cited)} can't {together} be labeled consistently."
  expect reply.last()
    == "No labels can work until at least one of {listed(cited)} shows its other side."
  expect @working(cited).is_empty()
  for index, card in cited { expect reply[2 + index] == @quote(card) }

  var steps = Deque<Text>()
  for line in reply[3 + cited.size..reply.size - 2] { steps.push_back(line.trim()) }
  @follow(edit steps, cited, @labelings())
  expect steps.is_empty()
}

fn type_in(edit sitting: Session, line: Str) -> List<Text> {
  sitting.respond(commands.parse(line) else panic("the line is blank"), 0)
}

// Turns each choice of cards that's allowed, checks what the game says of it, and counts the wins.
fn explore(id: DealId) -> Int {
  dealt = Session.new(id)
  opening = read_screen(dealt.opening())
  everyone = opening.everyone()
  expect opening.working(everyone).is_empty()

  var wins = 0
  for choice in 0..(1 << everyone.size) {
    var sitting = copy dealt
    letters = everyone.filter(card => has(choice, card)).map(letter)
    shown = type_in(edit sitting, if choice == 0 { "show" } else { "turn {letters.join(" ")}" })
    if shown[0].starts_with("Only") { continue }
    screen = read_screen(shown)
    expect screen.upward == everyone.map(card => if has(choice, card) {
      opening.hidden[card]
    } else {
      opening.upward[card]
    })

    solutions = screen.working(everyone)
    if solutions.is_empty() {
      screen.check_paradox(type_in(edit sitting, "check"))
      continue
    }

    for labels in screen.labelings() {
      var trial = copy sitting
      _ = type_in(
        edit trial,
        "label {everyone.map(card => if has(labels, card) { "T" } else { "F" }).join("")}",
      )
      has_won = type_in(edit trial, "check")[0].contains("You win")
      expect has_won == solutions.has(labels)
      if has_won { wins += 1 }
    }
  }

  wins
}

test "read as English, every layout is judged and explained rightly, and one wins" {
  set_time_limit(120s)
  expect explore(DealId { level: each(1..=5), number: u32(each(0..4)) }) == 1
}
