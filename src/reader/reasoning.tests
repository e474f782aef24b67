// Works out which labels work on a screen, and the arguments that the game should give.
import ./phrases { fitting, has, indented, letter, listed, phrase_for }
import ./screens { Screen }

// Returns the labelings under which each card of the group has the right label.
pub fn working(screen: Screen, group: [Int]) -> List<Int> {
  var left = screen.labelings()
  for card in group {
    truth = screen.meaning(card, screen.labelings())
    left.retain(labels => truth[labels] == has(labels, card))
  }

  left
}

// Returns the cards that have the same label in all of these labelings.
pub fn known_cards(screen: Screen, left: [Int]) -> List<Int> {
  screen.everyone().filter(card => left.all(labels => has(labels, card) == has(left[0], card)))
}

// A line of an argument, and the labelings that it leaves. A contradiction leaves none.
data Thought { line: Text, left: List<Int> }

fn claim_words(truth: Bool) -> Str {
  if truth { "claim holds" } else { "claim fails" }
}

// Returns what this card teaches, if anything.
fn think(screen: Screen, card: Int, left: [Int]) -> Thought? {
  truth = screen.meaning(card, left)
  var right = List<Int>()
  for index, labels in left {
    if truth[index] == has(labels, card) { right.push(labels) }
  }

  name = letter(card)
  known = known_cards(screen, left)
  grounds = screen.subjects(card).filter(subject => known.has(subject))
  given = if grounds.is_empty() { "" } else { "With {phrase_for(grounds, left[0])}, " }
  settled = "{given}{name}'s {claim_words(truth[0])}"
  if not known.has(card) {
    if truth.has(not truth[0]) { return none }
    return Thought { line: "{settled}, so {name} is {truth[0]}.", left: right }
  }

  label = has(left[0], card)
  if right.is_empty() {
    return Thought { line: "{settled}, yet {name} is {label}. Contradiction!", left: [] }
  }

  learned = phrase_for(known_cards(screen, right).filter(other => not known.has(other)), right[0])
  if learned.is_empty() { return none }
  others = phrase_for(grounds.filter(other => other != card), left[0])
  lead = if others.is_empty() { "That" } else { "With {others}, that" }
  line = "{name} is {label}, so its {claim_words(label)}. {lead} makes {learned}."
  Thought { line, left: fitting(left, learned) }
}

fn thoughts_on(screen: Screen, left: [Int]) -> List<Thought> {
  screen.everyone().filter_map(card => think(screen, card, left))
}

// Returns the reply that a supposition should get, and the labelings that it leaves.
pub fn suppose(screen: Screen, given: Str) -> (List<Text>, List<Int>) {
  var lines: List<Text> = ["Supposing {given}:"], left = fitting(screen.labelings(), given)
  while not left.is_empty() {
    thoughts = thoughts_on(screen, left)
    next = thoughts.first_where(thought => thought.left.is_empty()) else thoughts.first() else break
    lines.push("  {next.line}")
    left = next.left
  }

  if left.is_empty() { return (lines + ["These faces don't allow that."], left) }
  if left.size == 1 {
    return (lines + ["Every card agrees. Type keep to use these labels."], left)
  }

  open = screen.everyone().filter(card => not known_cards(screen, left).has(card))
  (lines + ["Nothing more follows directly. Still open: {listed(open)}."], left)
}

// Returns the shortest walk that rules out these labelings. A tie goes to a deduction before a
// supposition, and then to the earlier card.
pub fn refute(
  screen: Screen,
  left: List<Int>,
  edit found: Map<List<Int>, List<Text>>,
) -> List<Text> {
  if left.is_empty() { return [] }
  if found.get(left) is some(walk) { return walk }

  var walks = List<List<Text>>()
  for thought in thoughts_on(screen, left) {
    walks.push([thought.line] + refute(screen, thought.left, edit found))
  }

  known = known_cards(screen, left)
  for name in screen.everyone().filter(card => not known.has(card)).map(letter) {
    var walk: List<Text> = ["Suppose {name} is true."]
    walk += indented(refute(screen, fitting(left, "{name} true"), edit found))
    walk.push("Suppose instead that {name} is false.")
    walks.push(walk + indented(refute(screen, fitting(left, "{name} false"), edit found)))
  }

  best = walks.min_by(walk => walk.size) else panic("these labels work")
  found[left] = best
  best
}
