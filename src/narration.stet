// Tells walks and suppositions, a step to a line.
import ./cards { CardSet, Layout, Seat }
import ./paradox { is_contradiction }
import ./supposition { Supposition }
import ./walk { Known, Walk, is_forced, is_sound }
import ./wording { labeling, letter, names }

pub fn explain(layout: Layout, circle: CardSet) -> List<Text> {
  // Cards are only ever cited if they really can't all be labeled consistently.
  proved require is_contradiction(layout, circle)
  proved require circle.is_on_table(layout.cards)

  // Every paradox can be told. The recursion is only as deep as the walk.
  claim terminates
  claim never panics except ["deep recursion"]

  together = if circle.size() == 2 { "both" } else { "all" }
  var lines: List<Text> = ["Paradox! {names(circle)} can't {together} be labeled consistently.", ""]
  for seat in circle.seats() { lines.push("  {quote(layout, seat)}") }
  lines.push("")
  steps = walk.through(layout, circle)
  proof sound_walk_uses_dealt_cards(steps, layout, circle, Known {})
  tell(steps, layout, Known {}, "  ", edit lines)
  lines + ["", "No labels can work until at least one of {names(circle)} shows its other side."]
}

// Shows that the card has this label, since the other can't go with the earlier cards' labels.
pub fn reason(layout: Layout, earlier: Known, card: Seat, label: Bool) -> List<Text> {
  // A reason never rules out a labeling that works and fits what it supposes.
  proved require is_forced(layout, earlier, card, label)

  // Every reason can be told.
  claim terminates
  claim never panics except ["deep recursion"]

  var lines = List<Text>()
  if grounds(layout.everyone(), earlier) is some(given) { lines.push("You rightly have {given}.") }
  lines.push("  Suppose {letter(card)} is {not label}.")
  known = earlier.supposing(card, not label)
  steps = walk.through(layout, layout.everyone(), known)
  proof sound_walk_uses_dealt_cards(steps, layout, layout.everyone(), known)
  tell(steps, layout, known, "    ", edit lines)
  lines
}

pub fn tell_supposition(layout: Layout, supposed: Supposition) -> List<Text> {
  var lines: List<Text> = ["Supposing {labeling(supposed.given.trues, supposed.given.falses)}:"]
  for step in supposed.steps {
    lines.push("  {deduction(layout, step.card, step.before, step.after)}")
  }

  open = supposed.open_cards(layout)
  if supposed.clash is some(card) {
    lines + ["  {clash(layout, card, supposed.known)}", "These faces don't allow that."]
  } else if open.is_empty() {
    lines + ["Every card agrees. Type keep to use these labels."]
  } else {
    lines + ["Nothing more follows directly. Still open: {names(open)}."]
  }
}

fn quote(layout: Layout, seat: Seat) -> Text {
  said = layout.upward(seat)
  line = "{letter(seat)} claims: {wording.sentence(said, seat, layout.cards)}"
  if said is :tally(_, _, color) {
    "{line} ({names(subjects(layout, seat))} are {color.name}.)"
  } else {
    line
  }
}

fn tell(steps: Walk, layout: Layout, known: Known, indent: Str, edit lines: List<Text>) {
  proved require uses_dealt_cards(steps, layout)
  claim never panics except ["deep recursion"]

  match steps {
    :clash(card) => lines.push("{indent}{clash(layout, card, known)}")
    :deduce(card, after, rest) => {
      lines.push("{indent}{deduction(layout, card, known, after)}")
      tell(rest, layout, after, indent, edit lines)
    }
    :suppose(card, if_true, if_false) => {
      lines.push("{indent}Suppose {letter(card)} is true.")
      tell(if_true, layout, known.supposing(card, true), "{indent}  ", edit lines)
      lines.push("{indent}Suppose instead that {letter(card)} is false.")
      tell(if_false, layout, known.supposing(card, false), "{indent}  ", edit lines)
    }
  }
}

fn clash(layout: Layout, card: Seat, known: Known) -> Text {
  label = known.trues.has(card)
  "{judgment(layout, card, known, not label)}, yet {letter(card)} is {label}. Contradiction!"
}

fn deduction(layout: Layout, card: Seat, known: Known, after: Known) -> Text {
  label = after.trues.has(card)
  if not known.cards().has(card) {
    return "{judgment(layout, card, known, label)}, so {letter(card)} is {label}."
  }

  learned = labeling(after.trues.without(known.trues), after.falses.without(known.falses))
  others = subjects(layout, card).without(CardSet.of([card]))
  lead = if grounds(others, known) is some(given) { "With {given}, that" } else { "That" }
  "{letter(card)} is {label}, so its claim {outcome(label)}. {lead} makes {learned}."
}

// Says that what's known has settled the card's claim.
fn judgment(layout: Layout, card: Seat, known: Known, truth: Bool) -> Text {
  lead = if grounds(subjects(layout, card), known) is some(given) { "With {given}, " } else { "" }
  "{lead}{letter(card)}'s claim {outcome(truth)}"
}

fn outcome(truth: Bool) -> Str {
  if truth { "holds" } else { "fails" }
}

fn subjects(layout: Layout, card: Seat) -> CardSet { layout.upward(card).subjects(layout.cards) }

// Returns the labels that are known in this group, if there are any.
fn grounds(group: CardSet, known: Known) -> Text? {
  if known.cards().within(group).is_empty() { return none }
  labeling(known.trues.within(group), known.falses.within(group))
}

// Each step uses the sentence of a card that's on the table.
spec fn uses_dealt_cards(steps: Walk, layout: Layout) -> Bool {
  match steps {
    :clash(card) => card < layout.cards.size
    :deduce(card, _, rest) => card < layout.cards.size and uses_dealt_cards(rest, layout)
    :suppose(_, if_true, if_false) =>
      uses_dealt_cards(if_true, layout) and uses_dealt_cards(if_false, layout)
  }
}

proof fn sound_walk_uses_dealt_cards(steps: Walk, layout: Layout, circle: CardSet, known: Known) {
  require is_sound(steps, layout, circle, known), circle.is_on_table(layout.cards)
  claim uses_dealt_cards(steps, layout)
}
