// Checks what the game says of a table: its paradox, its wrong labels and its circles.
import ./phrases { around, cards_in, fitting, has, indent_of, letter, listed }
import ./reasoning { working }
import ./screens { Screen }

pub fn check_paradox(screen: Screen, reply: [Text]) {
  cited = cards_in(reply[0])
  together = if cited.size == 2 { "both" } else { "all" }
  expect reply[0] == "Paradox! {listed(cited)} can't {together} be labeled consistently."
  expect reply.last()
    == "No labels can work until at least one of {listed(cited)} shows its other side."
  expect working(screen, cited).is_empty()
  for index, card in cited { expect reply[2 + index] == quote(screen, card) }

  var steps = Deque<Text>()
  for line in reply[3 + cited.size..reply.size - 2] { steps.push_back(line) }
  follow(screen, edit steps, cited, screen.labelings(), 2)
  expect steps.is_empty()
}

// A quote repeats the card's sentence, and a tally's also lists every card of its color.
fn quote(screen: Screen, card: Int) -> Text {
  quoted = "  {letter(card)} claims: {screen.upward[card]}"
  color = screen.tallied_color(card) else return quoted
  "{quoted} ({listed(screen.cards_of_color(color))} are {color}.)"
}

// Follows one branch of a walk to its contradiction. `left` has the labelings that are still in
// question. Each step has to rest on what's known, and to follow from just the facts that it names.
fn follow(
  screen: Screen,
  edit steps: Deque<Text>,
  cited: [Int],
  take left: List<Int>,
  indent: Int,
) {
  loop {
    step = steps.pop_front() else panic("the walk stops short")
    expect indent_of(step) == indent
    line = step.trim_start()
    if line.starts_with("Suppose") {
      (name, _) = around(line.trim_prefix("Suppose "), " is true.")
      follow(screen, edit steps, cited, fitting(left, "{name} true"), indent + 2)
      expect steps.pop_front() == "{" ".repeat(indent)}Suppose instead that {name} is false."
      follow(screen, edit steps, cited, fitting(left, "{name} false"), indent + 2)
      return
    }

    claim_holds = line.contains("claim holds")
    if line.contains(" makes ") {
      (given, learned) = around(line, " makes ")
      card = cards_in(given)[0]
      expect cited.has(card) and fitting(left, given) == left
      expect left.all(labels => has(labels, card) == claim_holds)
      possible = fitting(working(screen, [card]), given)
      expect fitting(possible, learned) == possible
      left = fitting(left, learned)
      continue
    }

    is_last = line.ends_with("Contradiction!")
    (reason, label) = around(line, if is_last { ", yet " } else { ", so " })
    card = cards_in(reason).last() else panic("no card")
    truth = screen.meaning(card, screen.labelings())
    expect cited.has(card) and cards_in(label) == [card] and fitting(left, reason) == left
    expect fitting(screen.labelings(), reason).all(labels => truth[labels] == claim_holds)
    expect label.contains("true") == (claim_holds != is_last)
    if is_last {
      expect fitting(left, label) == left
      return
    }

    left = fitting(left, label)
  }
}

// Each card that's blamed has the wrong label, and every such card is blamed.
pub fn check_labels(screen: Screen, reply: [Text], labels: Int) {
  var blamed = List<Text>()
  for card in screen.everyone() {
    truth = screen.meaning(card, [labels])[0]
    label = has(labels, card)
    if label != truth {
      blamed.push(
        "  {letter(card)} is labeled {label}, but under your labels its claim is {truth}."
      )
    }
  }

  expect reply[0] == "No paradox now, but these labels don't work:" and reply[1..] == blamed
}

// Returns the line for a circle that was shown on this screen, now that the table is as `now`.
pub fn circle_line(screen: Screen, cited: [Int], now: Screen) -> Text {
  turned = cited.filter(card => screen.turned[card])
  faces = if turned.is_empty() { "as dealt" } else { "with {listed(turned)} turned" }
  is_standing = cited.all(card => now.upward[card] == screen.upward[card])
  "{listed(cited)}, {faces}: {if is_standing { "standing" } else { "broken" }}."
}
