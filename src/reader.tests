// A player who knows only the English that the real main prints. It shares no logic with the game,
// so it checks that the words mean what the game takes them to mean.
import server/scenarios { HostProcess, becomes_true, start_command }
import ./main

// In this file, a labeling or a choice of cards is an Int with bit 0 for card A.
fn has(mask: Int, card: Int) -> Bool { (mask >> card) & 1 == 1 }

data Screen {
  colors: List<Text> = [],
  labels: List<Text> = [],
  upward: List<Text> = [],
  hidden: List<Text> = [],
  turned: List<Bool> = [],
}

fn read_screen(lines: [Text]) -> Screen {
  var screen = Screen {}
  for line in lines {
    if line.cut_text("]  ") is (left, some(sentence)) {
      (name, label) = around(left, "[")
      expect name.words().first() == letter(screen.colors.size)
      screen.colors.push(name.words().list()[1])
      screen.labels.push(label.trim())
      screen.upward.push(sentence)
    }

    if line.cut_text("other side: ") is (mark, some(sentence)) {
      screen.hidden.push(sentence)
      screen.turned.push(mark.trim() == "turned")
    }
  }

  screen
}

// Returns what the screen should show once these cards are turned over.
fn Screen.turning(take self, choice: Int) -> Screen {
  for card in @everyone().filter(card => has(choice, card)) {
    swap(edit @upward[card], edit @hidden[card])
    @turned[card] = true
  }

  self
}

fn words_of(text: Str) -> List<Text> {
  text.replace("'s", "").words().map(word => copy word.trim_chars(ascii_set(".,!")))
}

fn cards_in(text: Str) -> List<Int> {
  words_of(text).filter(word => word.size == 1).map(word => Int(word[0]) - 'A')
}

fn letter(card: Int) -> Text { "{Char(u8('A' + card))}" }

fn listed(cards: [Int]) -> Text {
  letters = cards.map(letter)
  last = letters.size - 1
  if last == 0 { letters[0] } else { "{letters[..last].join(", ")} and {letters[last]}" }
}

fn Screen.everyone(self) -> List<Int> { List.filled_by(@colors.size, card => card) }

// The labelings of the whole table.
fn Screen.labelings(self) -> List<Int> { List.filled_by(1 << @colors.size, labels => labels) }

// Returns the card that a word names, which has to be on the table.
fn Screen.card(self, word: Str) -> Int {
  card = Int(word[0]) - 'A'
  expect word.size == 1 and 0 <= card < @colors.size
  card
}

fn Screen.cards_of_color(self, color: Str) -> List<Int> {
  @everyone().filter(card => @colors[card] == color)
}

fn truth_of(word: Str) -> Bool {
  expect word == "true" or word == "false"
  word == "true"
}

// Returns the truth of the card's upward sentence under each of the labelings. Every word has to be
// understood, and a card that's called a neighbor has to be one.
fn Screen.meaning(self, speaker: Int, labelings: [Int]) -> List<Bool> {
  sentence = @upward[speaker]
  named = cards_in(sentence)
  neighbors = [(speaker + 1) % @colors.size, (speaker + @colors.size - 1) % @colors.size]
  var words = words_of(sentence)
  if words[0] == "My" {
    expect words[1] == if named.size == 1 { "neighbor" } else { "neighbors" }
    expect not named.is_empty() and named.all(card => neighbors.has(card))
    words.remove_range(0, 2)
  }

  expect not named.has(speaker) and Set.of(named).size == named.size
  labelings.map(labels => match words {
    [a, "is", truth] => has(labels, @card(a)) == truth_of(truth)
    [a, "and", b, "are", "both", truth] =>
      [@card(a), @card(b)].all(card => has(labels, card) == truth_of(truth))
    ["At", "least", "one", "of", a, "and", b, "is", truth] =>
      [@card(a), @card(b)].any(card => has(labels, card) == truth_of(truth))
    [a, "and", b, "have", "the", "same", "label"] => has(labels, @card(a)) == has(labels, @card(b))
    [a, "and", b, "have", "different", "labels"] => has(labels, @card(a)) != has(labels, @card(b))
    ["Exactly", ..] => @excess(words[1..], labels) == 0
    ["At", "least", ..] => @excess(words[2..], labels) >= 0
    ["At", "most", ..] => @excess(words[2..], labels) <= 0
    else => panic("can't read '{sentence}'")
  })
}

// Takes words such as "two red cards are true", and returns how many more than that are true.
fn Screen.excess(self, words: [Text], labels: Int) -> Int {
  (number, color) = match words {
    ["one", color, "card", "is", "true"] => (1, color)
    ["two", color, "cards", "are", "true"] => (2, color)
    ["three", color, "cards", "are", "true"] => (3, color)
    else => panic("can't read '{words}'")
  }

  expect @colors.has(color)
  @cards_of_color(color).count(card => has(labels, card)) - number
}

// Returns the labelings under which each card of the group has the right label.
fn Screen.working(self, group: [Int]) -> List<Int> {
  var left = @labelings()
  for card in group {
    truth = @meaning(card, @labelings())
    left.retain(labels => truth[labels] == has(labels, card))
  }

  left
}

// Returns the labelings that fit a phrase such as "With A and C true and D false".
fn fitting(labelings: [Int], phrase: Str) -> List<Int> {
  var left = copy labelings, pending = List<Int>()
  for word in words_of(phrase) {
    if word.size == 1 { pending.push(Int(word[0]) - 'A') }
    if word == "true" or word == "false" {
      left.retain(labels => pending.all(card => has(labels, card) == (word == "true")))
      pending.clear()
    }
  }

  left
}

fn around(line: Str, middle: Str) -> (Text, Text) {
  (before, some(after)) = line.cut_text(middle) else panic("expected '{middle}' in '{line}'")
  (before, after)
}

// Follows one branch of a walk to its contradiction. `left` has the labelings that are still in
// question. Each step has to rest on what's known, and to follow from just the facts that it names.
fn Screen.follow(self, edit steps: Deque<Text>, cited: [Int], take left: List<Int>, indent: Int) {
  loop {
    step = steps.pop_front() else panic("the walk stops short")
    expect indent_of(step) == indent
    line = step.trim_start()
    if line.starts_with("Suppose") {
      (name, _) = around(line.trim_prefix("Suppose "), " is true.")
      @follow(edit steps, cited, fitting(left, "{name} true"), indent + 2)
      expect steps.pop_front() == "{" ".repeat(indent)}Suppose instead that {name} is false."
      @follow(edit steps, cited, fitting(left, "{name} false"), indent + 2)
      return
    }

    claim_holds = line.contains("claim holds")
    if line.contains(" makes ") {
      (given, learned) = around(line, " makes ")
      card = cards_in(given)[0]
      expect cited.has(card) and fitting(left, given) == left
      expect left.all(labels => has(labels, card) == claim_holds)
      possible = fitting(@working([card]), given)
      expect fitting(possible, learned) == possible
      left = fitting(left, learned)
      continue
    }

    is_last = line.ends_with("Contradiction!")
    (reason, label) = around(line, if is_last { ", yet " } else { ", so " })
    card = cards_in(reason).last() else panic("no card")
    truth = @meaning(card, @labelings())
    expect cited.has(card) and cards_in(label) == [card] and fitting(left, reason) == left
    expect fitting(@labelings(), reason).all(labels => truth[labels] == claim_holds)
    expect label.contains("true") == (claim_holds != is_last)
    if is_last {
      expect fitting(left, label) == left
      return
    }

    left = fitting(left, label)
  }
}

// A quote repeats the card's sentence, and a tally's also lists every card of its color.
fn Screen.quote(self, card: Int) -> Text {
  quoted = "  {letter(card)} claims: {@upward[card]}"
  color = words_of(@upward[card]).first_where(word => @colors.has(word)) else return quoted
  "{quoted} ({listed(@cards_of_color(color))} are {color}.)"
}

fn Screen.check_paradox(self, reply: [Text]) {
  cited = cards_in(reply[0])
  together = if cited.size == 2 { "both" } else { "all" }
  expect reply[0] == "Paradox! {listed(cited)} can't {together} be labeled consistently."
  expect reply.last()
    == "No labels can work until at least one of {listed(cited)} shows its other side."
  expect @working(cited).is_empty()
  for index, card in cited { expect reply[2 + index] == @quote(card) }

  var steps = Deque<Text>()
  for line in reply[3 + cited.size..reply.size - 2] { steps.push_back(line) }
  @follow(edit steps, cited, @labelings(), 2)
  expect steps.is_empty()
}

// Each card that's blamed has the wrong label, and every such card is blamed.
fn Screen.check_labels(self, reply: [Text], labels: Int) {
  var blamed = List<Text>()
  for card in @everyone() {
    truth = @meaning(card, [labels])[0]
    label = has(labels, card)
    if label != truth {
      blamed.push(
        "  {letter(card)} is labeled {label}, but under your labels its claim is {truth}."
      )
    }
  }

  expect reply[0] == "No paradox now, but these labels don't work:" and reply[1..] == blamed
}

// Puts broken lines back together, as a reader's eye does. A row that's indented two further than
// the line above carries it on, unless that line opens a supposition or a list.
fn lines_in(rows: [Str]) -> List<Text> {
  var lines = List<Text>()
  for row in rows {
    expect row.size <= 80
    if edit lines.get(lines.size - 1) is some(above) {
      opens = above.is_empty() or above.trim().starts_with("Suppose") or above.ends_with(":")
      if not opens and indent_of(row) == indent_of(above) + 2 {
        above.add(" {row.trim_start()}")
        continue
      }
    }

    lines.push(row)
  }

  lines
}

fn indent_of(row: Str) -> Int { row.size - row.trim_start().size }

// The running game, and how many bytes of its output have been read.
type Terminal { game: HostProcess, seen: Int = 0 }

// Returns the reply that has just been printed, without the blank line that ends it.
fn Terminal.read(edit self) -> List<Text> {
  expect becomes_true(1s, () => @game.stdout().size > @seen)
  printed = @game.stdout()
  rows = printed[@seen..].lines()
  @seen = printed.size
  expect rows.last() == ""
  lines_in(rows[..rows.size - 1])
}

fn Terminal.type_in(edit self, line: Str) -> List<Text> {
  @game.type_text("{line}\n")
  @read()
}

// Turns this choice of cards and no others, and returns the reply.
fn Terminal.lay_out(edit self, opening: Screen, choice: Int) -> List<Text> {
  dealt = @type_in("reset")
  if choice == 0 { return dealt }
  @type_in("turn {listed(opening.everyone().filter(card => has(choice, card)))}")
}

// Labels every card, sees that the table shows it, and returns the reply to a check.
fn Terminal.try_labels(edit self, screen: Screen, labels: Int) -> List<Text> {
  truths = screen.everyone().map(card => has(labels, card))
  shown = @type_in("label {truths.map(truth => if truth { "T" } else { "F" }).join("")}")
  expect read_screen(shown) == Screen { ..screen, labels: truths.map(truth => "{truth}") }
  @type_in("check")
}

// Turns each choice of cards, and checks what the game says of it. A win ends the deal, so this
// leaves out the choices and labels that should win, and returns them.
fn Terminal.explore(edit self, opening: Screen, turn_limit: Int) -> List<(Int, Int)> {
  everyone = opening.everyone()
  var wins = List<(Int, Int)>()
  for choice in 0..(1 << everyone.size) {
    shown = @lay_out(opening, choice)
    turn_count = everyone.count(card => has(choice, card))
    if turn_count > turn_limit {
      expect shown[0].starts_with("Only {turn_limit} card")
      continue
    }

    screen = read_screen(shown)
    expect shown[0].ends_with(" Cards turned: {turn_count} of {turn_limit}.")
    expect screen == opening.turning(choice)

    solutions = screen.working(everyone)
    if solutions.is_empty() {
      screen.check_paradox(@type_in("check"))
      continue
    }

    expect @type_in("check")
      == ["No paradox now! These faces can be labeled. Still to label: {listed(everyone)}."]
    for labels in screen.labelings() {
      if solutions.has(labels) {
        wins.push((choice, labels))
      } else {
        screen.check_labels(@try_labels(screen, labels), labels)
      }
    }
  }

  wins
}

test "read as English, every layout is judged and explained rightly, and one wins" with scenarios {
  set_time_limit(120s)
  level = each(1..=5)
  number = each(0..4)
  scenarios.run(main.main, autostart: false, () => {
    var terminal = Terminal { game: start_command("--level {level} --deal {number}") }
    greeting = terminal.read()
    opening = read_screen(greeting)
    start = greeting.find_where(line => line.starts_with("Paradox!")) else panic("no paradox")
    opening.check_paradox(greeting[start..greeting.size - 2])

    [(choice, labels)] = terminal.explore(opening, [1, 1, 2, 2, 3][level - 1])
      else panic("there isn't just one way to win")
    screen = read_screen(terminal.lay_out(opening, choice))
    reply = terminal.try_labels(screen, labels)
    expect reply[0] == "The table agrees with itself." and reply[1].starts_with("You win")
  })
}
