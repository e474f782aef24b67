// A player who knows only the English that the real main prints. It shares no logic with the game,
// so it checks that the words mean what the game takes them to mean.
import random
import server/scenarios { HostProcess, becomes_true, start_command }
import ./main

const turn_limits = [1, 1, 2, 2, 3]  // for each level

// In this file, a labeling or a choice of cards is an Int with bit 0 for card A.
fn has(mask: Int, card: Int) -> Bool { (mask >> card) & 1 == 1 }

data Screen {
  colors: List<Text> = [],
  labels: List<Text> = [],
  upward: List<Text> = [],
  hidden: List<Text> = [],
  turned: List<Bool> = [],
}

fn read_screen(lines: [Text]) -> Screen {
  var screen = Screen {}
  for line in lines {
    if line.cut_text("]  ") is (left, some(sentence)) {
      (name, label) = around(left, "[")
      expect name.words().first() == letter(screen.colors.size)
      screen.colors.push(name.words().list()[1])
      screen.labels.push(label.trim())
      screen.upward.push(sentence)
    }

    if line.cut_text("other side: ") is (mark, some(sentence)) {
      screen.hidden.push(sentence)
      screen.turned.push(mark.trim() == "turned")
    }
  }

  screen
}

// Returns what the screen should show once these cards are turned over.
fn Screen.turning(take self, choice: Int) -> Screen {
  for card in @everyone().filter(card => has(choice, card)) {
    swap(edit @upward[card], edit @hidden[card])
    @turned[card] = true
  }

  self
}

fn words_of(text: Str) -> List<Text> {
  text.replace("'s", "").words().map(word => copy word.trim_chars(ascii_set(".,!")))
}

fn cards_in(text: Str) -> List<Int> {
  words_of(text).filter(word => word.size == 1).map(word => Int(word[0]) - 'A')
}

fn letter(card: Int) -> Text { "{Char(u8('A' + card))}" }

fn listed(cards: [Int]) -> Text {
  letters = cards.map(letter)
  last = letters.size - 1
  if last == 0 { letters[0] } else { "{letters[..last].join(", ")} and {letters[last]}" }
}

fn Screen.everyone(self) -> List<Int> { List.filled_by(@colors.size, card => card) }

// The labelings of the whole table.
fn Screen.labelings(self) -> List<Int> { List.filled_by(1 << @colors.size, labels => labels) }

// Returns the card that a word names, which has to be on the table.
fn Screen.card(self, word: Str) -> Int {
  card = Int(word[0]) - 'A'
  expect word.size == 1 and 0 <= card < @colors.size
  card
}

fn Screen.cards_of_color(self, color: Str) -> List<Int> {
  @everyone().filter(card => @colors[card] == color)
}

fn truth_of(word: Str) -> Bool {
  expect word == "true" or word == "false"
  word == "true"
}

// Returns the truth of the card's upward sentence under each of the labelings. Every word has to be
// understood, and a card that's called a neighbor has to be one.
fn Screen.meaning(self, speaker: Int, labelings: [Int]) -> List<Bool> {
  sentence = @upward[speaker]
  named = cards_in(sentence)
  neighbors = [(speaker + 1) % @colors.size, (speaker + @colors.size - 1) % @colors.size]
  var words = words_of(sentence)
  if words[0] == "My" {
    expect words[1] == if named.size == 1 { "neighbor" } else { "neighbors" }
    expect not named.is_empty() and named.all(card => neighbors.has(card))
    words.remove_range(0, 2)
  }

  expect not named.has(speaker) and Set.of(named).size == named.size
  labelings.map(labels => match words {
    [a, "is", truth] => has(labels, @card(a)) == truth_of(truth)
    [a, "and", b, "are", "both", truth] =>
      [@card(a), @card(b)].all(card => has(labels, card) == truth_of(truth))
    ["At", "least", "one", "of", a, "and", b, "is", truth] =>
      [@card(a), @card(b)].any(card => has(labels, card) == truth_of(truth))
    [a, "and", b, "have", "the", "same", "label"] => has(labels, @card(a)) == has(labels, @card(b))
    [a, "and", b, "have", "different", "labels"] => has(labels, @card(a)) != has(labels, @card(b))
    ["Exactly", ..] => @excess(words[1..], labels) == 0
    ["At", "least", ..] => @excess(words[2..], labels) >= 0
    ["At", "most", ..] => @excess(words[2..], labels) <= 0
    else => panic("can't read '{sentence}'")
  })
}

// Takes words such as "two red cards are true", and returns how many more than that are true.
fn Screen.excess(self, words: [Text], labels: Int) -> Int {
  (number, color) = match words {
    ["one", color, "card", "is", "true"] => (1, color)
    ["two", color, "cards", "are", "true"] => (2, color)
    ["three", color, "cards", "are", "true"] => (3, color)
    else => panic("can't read '{words}'")
  }

  expect @colors.has(color)
  @cards_of_color(color).count(card => has(labels, card)) - number
}

// Returns the labelings under which each card of the group has the right label.
fn Screen.working(self, group: [Int]) -> List<Int> {
  var left = @labelings()
  for card in group {
    truth = @meaning(card, @labelings())
    left.retain(labels => truth[labels] == has(labels, card))
  }

  left
}

// Returns the labelings that fit a phrase such as "With A and C true and D false".
fn fitting(labelings: [Int], phrase: Str) -> List<Int> {
  var left = copy labelings, pending = List<Int>()
  for word in words_of(phrase) {
    if word.size == 1 { pending.push(Int(word[0]) - 'A') }
    if word == "true" or word == "false" {
      left.retain(labels => pending.all(card => has(labels, card) == (word == "true")))
      pending.clear()
    }
  }

  left
}

fn around(line: Str, middle: Str) -> (Text, Text) {
  (before, some(after)) = line.cut_text(middle) else panic("expected '{middle}' in '{line}'")
  (before, after)
}

// Follows one branch of a walk to its contradiction. `left` has the labelings that are still in
// question. Each step has to rest on what's known, and to follow from just the facts that it names.
fn Screen.follow(self, edit steps: Deque<Text>, cited: [Int], take left: List<Int>, indent: Int) {
  loop {
    step = steps.pop_front() else panic("the walk stops short")
    expect indent_of(step) == indent
    line = step.trim_start()
    if line.starts_with("Suppose") {
      (name, _) = around(line.trim_prefix("Suppose "), " is true.")
      @follow(edit steps, cited, fitting(left, "{name} true"), indent + 2)
      expect steps.pop_front() == "{" ".repeat(indent)}Suppose instead that {name} is false."
      @follow(edit steps, cited, fitting(left, "{name} false"), indent + 2)
      return
    }

    claim_holds = line.contains("claim holds")
    if line.contains(" makes ") {
      (given, learned) = around(line, " makes ")
      card = cards_in(given)[0]
      expect cited.has(card) and fitting(left, given) == left
      expect left.all(labels => has(labels, card) == claim_holds)
      possible = fitting(@working([card]), given)
      expect fitting(possible, learned) == possible
      left = fitting(left, learned)
      continue
    }

    is_last = line.ends_with("Contradiction!")
    (reason, label) = around(line, if is_last { ", yet " } else { ", so " })
    card = cards_in(reason).last() else panic("no card")
    truth = @meaning(card, @labelings())
    expect cited.has(card) and cards_in(label) == [card] and fitting(left, reason) == left
    expect fitting(@labelings(), reason).all(labels => truth[labels] == claim_holds)
    expect label.contains("true") == (claim_holds != is_last)
    if is_last {
      expect fitting(left, label) == left
      return
    }

    left = fitting(left, label)
  }
}

// A quote repeats the card's sentence, and a tally's also lists every card of its color.
fn Screen.quote(self, card: Int) -> Text {
  quoted = "  {letter(card)} claims: {@upward[card]}"
  color = words_of(@upward[card]).first_where(word => @colors.has(word)) else return quoted
  "{quoted} ({listed(@cards_of_color(color))} are {color}.)"
}

fn Screen.check_paradox(self, reply: [Text]) {
  cited = cards_in(reply[0])
  together = if cited.size == 2 { "both" } else { "all" }
  expect reply[0] == "Paradox! {listed(cited)} can't {together} be labeled consistently."
  expect reply.last()
    == "No labels can work until at least one of {listed(cited)} shows its other side."
  expect @working(cited).is_empty()
  for index, card in cited { expect reply[2 + index] == @quote(card) }

  var steps = Deque<Text>()
  for line in reply[3 + cited.size..reply.size - 2] { steps.push_back(line) }
  @follow(edit steps, cited, @labelings(), 2)
  expect steps.is_empty()
}

// Each card that's blamed has the wrong label, and every such card is blamed.
fn Screen.check_labels(self, reply: [Text], labels: Int) {
  var blamed = List<Text>()
  for card in @everyone() {
    truth = @meaning(card, [labels])[0]
    label = has(labels, card)
    if label != truth {
      blamed.push(
        "  {letter(card)} is labeled {label}, but under your labels its claim is {truth}."
      )
    }
  }

  expect reply[0] == "No paradox now, but these labels don't work:" and reply[1..] == blamed
}

// Puts broken lines back together, as a reader's eye does. A row that's indented two further than
// the line above carries it on, unless that line opens a supposition, a list or a reason.
fn lines_in(rows: [Str]) -> List<Text> {
  var lines = List<Text>()
  for row in rows {
    expect row.size <= 80
    if edit lines.get(lines.size - 1) is some(above) {
      opens = above.is_empty()
        or above.trim().starts_with("Suppose")
        or above.ends_with(":")
        or above.starts_with("You rightly have")
      if not opens and indent_of(row) == indent_of(above) + 2 {
        above.add(" {row.trim_start()}")
        continue
      }
    }

    lines.push(row)
  }

  lines
}

fn indent_of(row: Str) -> Int { row.size - row.trim_start().size }

// The running game, and how many bytes of its output have been read.
type Terminal { game: HostProcess, seen: Int = 0 }

// Returns the reply that has just been printed, without the blank line that ends it.
fn Terminal.read(edit self) -> List<Text> {
  expect becomes_true(1s, () => @game.stdout().size > @seen)
  printed = @game.stdout()
  rows = printed[@seen..].lines()
  @seen = printed.size
  expect rows.last() == ""
  lines_in(rows[..rows.size - 1])
}

fn Terminal.type_in(edit self, line: Str) -> List<Text> {
  @game.type_text("{line}\n")
  @read()
}

// Turns this choice of cards and no others, and returns the reply.
fn Terminal.lay_out(edit self, opening: Screen, choice: Int) -> List<Text> {
  dealt = @type_in("reset")
  if choice == 0 { return dealt }
  @type_in("turn {listed(opening.everyone().filter(card => has(choice, card)))}")
}

// Labels every card, sees that the table shows it, and returns the reply to a check.
fn Terminal.try_labels(edit self, screen: Screen, labels: Int) -> List<Text> {
  truths = screen.everyone().map(card => has(labels, card))
  shown = @type_in("label {truths.map(truth => if truth { "T" } else { "F" }).join("")}")
  expect read_screen(shown) == Screen { ..screen, labels: truths.map(truth => "{truth}") }
  @type_in("check")
}

// Turns each choice of cards, and checks what the game says of it. A win ends the deal, so this
// leaves out the choices and labels that should win, and returns them.
fn Terminal.explore(edit self, opening: Screen, turn_limit: Int) -> List<(Int, Int)> {
  everyone = opening.everyone()
  var wins = List<(Int, Int)>()
  for choice in 0..(1 << everyone.size) {
    shown = @lay_out(opening, choice)
    turn_count = everyone.count(card => has(choice, card))
    if turn_count > turn_limit {
      expect shown[0].starts_with("Only {turn_limit} card")
      continue
    }

    screen = read_screen(shown)
    expect shown[0].ends_with(" Cards turned: {turn_count} of {turn_limit}.")
    expect screen == opening.turning(choice)

    solutions = screen.working(everyone)
    if solutions.is_empty() {
      screen.check_paradox(@type_in("check"))
      continue
    }

    expect @type_in("check")
      == ["No paradox now! These faces can be labeled. Still to label: {listed(everyone)}."]
    for labels in screen.labelings() {
      if solutions.has(labels) {
        wins.push((choice, labels))
      } else {
        screen.check_labels(@try_labels(screen, labels), labels)
      }
    }
  }

  wins
}

test "read as English, every layout is judged and explained rightly, and one wins" with scenarios {
  set_time_limit(120s)
  level = each(1..=5)
  number = each(0..4)
  scenarios.run(main.main, autostart: false, () => {
    var terminal = Terminal { game: start_command("--level {level} --deal {number}") }
    greeting = terminal.read()
    opening = read_screen(greeting)
    start = greeting.find_where(line => line.starts_with("Paradox!")) else panic("no paradox")
    opening.check_paradox(greeting[start..greeting.size - 2])

    [(choice, labels)] = terminal.explore(opening, turn_limits[level - 1])
      else panic("there isn't just one way to win")
    screen = read_screen(terminal.lay_out(opening, choice))
    reply = terminal.try_labels(screen, labels)
    expect reply[0] == "The table agrees with itself." and reply[1].starts_with("You win")
  })
}

// Returns the cards that have the same label in all of these labelings.
fn Screen.known(self, left: [Int]) -> List<Int> {
  @everyone().filter(card => left.all(labels => has(labels, card) == has(left[0], card)))
}

// Returns a phrase such as "A and C true and D false".
fn phrase_for(group: [Int], labels: Int) -> Text {
  parts = [true, false].filter_map(label => {
    alike = group.filter(card => has(labels, card) == label)
    if alike.is_empty() { none } else { "{listed(alike)} {label}" }
  })

  parts.join(" and ")
}

fn Screen.subjects(self, card: Int) -> List<Int> {
  sentence = @upward[card]
  color = words_of(sentence).first_where(word => @colors.has(word)) else return cards_in(sentence)
  @cards_of_color(color)
}

// A line of an argument, and the labelings that it leaves. A contradiction leaves none.
data Thought { line: Text, left: List<Int> }

fn claim_words(truth: Bool) -> Str {
  if truth { "claim holds" } else { "claim fails" }
}

// Returns what this card teaches, if anything.
fn Screen.think(self, card: Int, left: [Int]) -> Thought? {
  truth = @meaning(card, left)
  var right = List<Int>()
  for index, labels in left {
    if truth[index] == has(labels, card) { right.push(labels) }
  }

  name = letter(card)
  known = @known(left)
  grounds = @subjects(card).filter(subject => known.has(subject))
  given = if grounds.is_empty() { "" } else { "With {phrase_for(grounds, left[0])}, " }
  settled = "{given}{name}'s {claim_words(truth[0])}"
  if not known.has(card) {
    if truth.has(not truth[0]) { return none }
    return Thought { line: "{settled}, so {name} is {truth[0]}.", left: right }
  }

  label = has(left[0], card)
  if right.is_empty() {
    return Thought { line: "{settled}, yet {name} is {label}. Contradiction!", left: [] }
  }

  learned = phrase_for(@known(right).filter(other => not known.has(other)), right[0])
  if learned.is_empty() { return none }
  others = phrase_for(grounds.filter(other => other != card), left[0])
  lead = if others.is_empty() { "That" } else { "With {others}, that" }
  line = "{name} is {label}, so its {claim_words(label)}. {lead} makes {learned}."
  Thought { line, left: fitting(left, learned) }
}

fn Screen.thoughts(self, left: [Int]) -> List<Thought> {
  @everyone().filter_map(card => @think(card, left))
}

// Returns the reply that a supposition should get, and the labelings that it leaves.
fn Screen.suppose(self, given: Str) -> (List<Text>, List<Int>) {
  var lines: List<Text> = ["Supposing {given}:"], left = fitting(@labelings(), given)
  while not left.is_empty() {
    thoughts = @thoughts(left)
    next = thoughts.first_where(thought => thought.left.is_empty()) else thoughts.first() else break
    lines.push("  {next.line}")
    left = next.left
  }

  if left.is_empty() { return (lines + ["These faces don't allow that."], left) }
  if left.size == 1 {
    return (lines + ["Every card agrees. Type keep to use these labels."], left)
  }

  open = @everyone().filter(card => not @known(left).has(card))
  (lines + ["Nothing more follows directly. Still open: {listed(open)}."], left)
}

// Supposes these labels and keeps what follows, and returns the labelings that are left.
fn Terminal.try_supposing(edit self, edit screen: Screen, given: Str) -> List<Int> {
  (lines, left) = screen.suppose(given)
  expect @type_in("suppose {given}") == lines
  kept = @type_in("keep")
  if left.is_empty() {
    expect kept == ["Nothing to keep. Try: suppose A true"]
  } else {
    for card in screen.known(left) { screen.labels[card] = "{has(left[0], card)}" }
    expect read_screen(kept) == screen
  }

  left
}

// Returns each choice of cards that may be turned at this level.
fn Screen.choices(self, level: Int) -> List<Int> {
  turn_limit = turn_limits[level - 1]
  @labelings().filter(choice => @everyone().count(card => has(choice, card)) <= turn_limit)
}

test "read as English, suppositions are followed and kept rightly on every layout" with scenarios {
  set_time_limit(120s)
  level = each(1..=5)
  number = each(0..2)
  scenarios.run(main.main, autostart: false, () => {
    var terminal = Terminal { game: start_command("--level {level} --deal {number}") }
    opening = read_screen(terminal.read())
    everyone = opening.everyone()
    var rng = random.new(number)
    for choice in opening.choices(level) {
      var screen = read_screen(terminal.lay_out(opening, choice))
      solutions = screen.working(everyone)
      for card in everyone {
        several = phrase_for(rng.sample(everyone, card + 1).sorted(), rng.below(256))
        for given in ["{letter(card)} true", "{letter(card)} false", several] {
          left = terminal.try_supposing(edit screen, given)
          expect fitting(solutions, given).all(labels => left.has(labels))
          if left.size == 1 { expect left == solutions }
        }
      }
    }
  })
}

fn indented(lines: [Text]) -> List<Text> { lines.map(line => "  {line}") }

// Returns the shortest walk that rules out these labelings. A tie goes to a deduction before a
// supposition, and then to the earlier card.
fn Screen.refute(self, left: List<Int>, edit found: Map<List<Int>, List<Text>>) -> List<Text> {
  if left.is_empty() { return [] }
  if found.get(left) is some(walk) { return walk }

  var walks = List<List<Text>>()
  for thought in @thoughts(left) {
    walks.push([thought.line] + @refute(thought.left, edit found))
  }

  known = @known(left)
  for name in @everyone().filter(card => not known.has(card)).map(letter) {
    var walk: List<Text> = ["Suppose {name} is true."]
    walk += indented(@refute(fitting(left, "{name} true"), edit found))
    walk.push("Suppose instead that {name} is false.")
    walks.push(walk + indented(@refute(fitting(left, "{name} false"), edit found)))
  }

  best = walks.min_by(walk => walk.size) else panic("these labels work")
  found[left] = best
  best
}

test "read as English, each label's hint gives the shortest reason" with scenarios {
  set_time_limit(120s)
  level = each(1..=5)
  number = each(0..12)  // At each level, one of these has a reason that branches.
  scenarios.run(main.main, autostart: false, () => {
    var terminal = Terminal { game: start_command("--level {level} --deal {number}") }
    var screen = read_screen(terminal.read())
    while terminal.type_in("hint")[0].cut_text("Type: ") is (_, some(turn)) {
      screen = read_screen(terminal.type_in(turn))
    }

    everyone = screen.everyone()
    [solution] = screen.working(everyone) else panic("there isn't just one way to win")
    for card in everyone {
      (name, label) = (letter(card), has(solution, card))
      earlier = phrase_for(everyone[..card], solution)
      left = fitting(screen.labelings(), "{earlier} {name} {not label}")
      var expected = List<Text>(), found = Map<List<Int>, List<Text>>()
      if card > 0 { expected.push("You rightly have {earlier}.") }
      expected.push("  Suppose {name} is {not label}.")
      expected += indented(indented(screen.refute(left, edit found)))
      expected.push("Hint: {name} is {label}. Type: {label} {name}")
      expect terminal.type_in("hint") == expected
      _ = terminal.type_in("{label} {name}")
    }
  })
}

// Returns the line for a circle that was shown on this screen, now that the table is as `now`.
fn Screen.circle_line(self, cited: [Int], now: Screen) -> Text {
  turned = cited.filter(card => @turned[card])
  faces = if turned.is_empty() { "as dealt" } else { "with {listed(turned)} turned" }
  is_standing = cited.all(card => now.upward[card] == @upward[card])
  "{listed(cited)}, {faces}: {if is_standing { "standing" } else { "broken" }}."
}

test "read as English, circles lists what was shown, and only stands in a paradox" with scenarios {
  set_time_limit(120s)
  level = each(1..=5)
  number = each(0..4)
  scenarios.run(main.main, autostart: false, () => {
    var terminal = Terminal { game: start_command("--level {level} --deal {number}") }
    greeting = terminal.read()
    opening = read_screen(greeting)
    first = greeting.first_where(line => line.starts_with("Paradox!")) else panic("no paradox")
    var shown: List<(Screen, List<Int>)> = [(opening, cards_in(first))]
    for choice in opening.choices(level).reversed() {
      screen = read_screen(terminal.lay_out(opening, choice))
      verdict = terminal.type_in("check")[0]
      if verdict.starts_with("Paradox!") { shown.push((screen, cards_in(verdict))) }

      var expected = List<Text>()
      for (then, cited) in shown { expected.push_unique(then.circle_line(cited, screen)) }
      expect terminal.type_in("circles") == expected
      if expected.any(line => line.ends_with("standing.")) {
        expect screen.working(screen.everyone()).is_empty()
      }
    }
  })
}

// The screen before a move, and the cards whose part in it hasn't been taken back.
data Move { before: Screen, cards: List<Int> }

// Returns the cards whose face or label is different on the two screens.
fn Screen.changed(self, after: Screen) -> List<Int> {
  @everyone()
    .filter(card => @turned[card] != after.turned[card] or @labels[card] != after.labels[card])
}

// What the player sees and remembers of a deal.
data Memory { screen: Screen, moves: List<Move> = [], can_keep: Bool = false }

// Types any command but an undo, and remembers what it did.
fn Terminal.try_playing(edit self, edit memory: Memory, line: Str) {
  reply = @type_in(line)
  shows_table = reply[0].starts_with("Level ")
  if line == "keep" { expect shows_table == memory.can_keep }
  if line.starts_with("suppose") {
    memory.can_keep = reply.last() != "These faces don't allow that."
  }

  if not shows_table { return }
  if line.starts_with("turn") or line == "reset" { memory.can_keep = false }
  before = replace(edit memory.screen, read_screen(reply))
  cards = before.changed(memory.screen)
  if not cards.is_empty() { memory.moves.push(Move { before, cards }) }
}

// Types an undo of these cards, or a plain one if there are none, and checks the reply.
fn Terminal.try_undoing(edit self, edit memory: Memory, named: [Int], turn_limit: Int) {
  reply = @type_in("undo {named.map(letter).join(" ")}")
  latest = memory.moves.last() else {
    expect reply == ["Nothing to undo."]
    return
  }

  undone = latest.cards.filter(card => named.is_empty() or named.has(card))
  if undone.is_empty() {
    expect reply == ["Nothing to undo for {listed(named.sorted())} in the latest move."]
    return
  }

  var screen = copy memory.screen
  for card in undone {
    screen.labels[card] = latest.before.labels[card]
    screen.upward[card] = latest.before.upward[card]
    screen.hidden[card] = latest.before.hidden[card]
    screen.turned[card] = latest.before.turned[card]
  }

  turn_count = screen.turned.count(is_turned => is_turned)
  if turn_count > turn_limit {
    advised = screen.everyone().filter(card => {
      named.has(card) or (memory.screen.turned[card] and not latest.before.turned[card])
    })

    expect reply == [
      "That would leave {turn_count} cards turned, and the limit is {turn_limit}.",
      "To make room, take back more of the move. Type: undo {advised.map(letter).join(" ")}",
    ]
    expect read_screen(@type_in("show")) == memory.screen
    return
  }

  expect read_screen(reply) == screen
  if screen.turned != memory.screen.turned { memory.can_keep = false }
  memory.screen = screen
  left = Move { ..latest, cards: latest.cards.filter(card => not undone.has(card)) }
  _ = memory.moves.pop()
  if not left.cards.is_empty() { memory.moves.push(left) }
}

test "read as English, undo takes back random play, in whole moves and in parts" with scenarios {
  set_time_limit(120s)
  level = each(1..=5)
  number = each(0..4)
  scenarios.run(main.main, autostart: false, () => {
    var terminal = Terminal { game: start_command("--level {level} --deal {number}") }
    opening = read_screen(terminal.read())
    everyone = opening.everyone()
    turn_limit = turn_limits[level - 1]
    var memory = Memory { screen: opening }, rng = random.new(number)
    for _ in 0..600 {
      named = rng.sample(everyone, 1 + rng.below(3))
      marks = everyone.map(_ => if rng.below(2) == 0 { "T" } else { "F" }).join("")
      match rng.below(16) {
        0 => terminal.try_playing(edit memory, "true {listed(named)}")
        1 => terminal.try_playing(edit memory, "false {listed(named)}")
        2 => terminal.try_playing(edit memory, "clear {listed(named)}")
        3 => terminal.try_playing(edit memory, "label {marks}")
        4 => terminal.try_playing(edit memory, "suppose {letter(named[0])} {rng.below(2) == 0}")
        5 => terminal.try_playing(edit memory, "keep")
        6 => terminal.try_playing(edit memory, "reset")
        7..=11 => terminal.try_playing(edit memory, "turn {listed(named)}")
        12 => terminal.try_undoing(edit memory, [], turn_limit)
        else => terminal.try_undoing(edit memory, named, turn_limit)
      }
    }

    for _ in 0..=memory.moves.size { terminal.try_undoing(edit memory, [], turn_limit) }
    expect memory.screen == opening
  })
}
