import random
import ./samples { ring_deal }
import ./wording { letter, names }

// Returns a sitting at the hand-made ring, whose replies can be worked out from samples.tests. Its
// id only gives the heading and the level, since the dealer has no part in it.
fn ring_session() -> Session {
  Session.opened(DealId { level: 1, number: 0 }, Game.new(ring_deal()))
}

// Returns a real deal, after these commands.
fn played(level: dealer.Level, number: u32, lines: [Str]) -> Session {
  var sitting = Session.new(DealId { level, number })
  sitting.say_all(lines)
  sitting
}

// Types a line, and returns the reply. A deal that would be random is number 77.
fn Session.say(edit self, line: Str) -> Text {
  command = commands.parse(line) else panic("the line is blank")
  @respond(command, 77).join("\n")
}

fn Session.say_all(edit self, lines: [Str]) {
  for line in lines { _ = @say(line) }
}

test "each check says what stands in the way, until the win" {
  var sitting = ring_session()
  expect sitting.say("check").starts_with("Paradox! A, B and C can't all be labeled")
  expect sitting.say("turn b").starts_with("Level 1, deal 0. Cards turned: 1 of 1.")
  _ = sitting.say("true a")
  expect sitting.say("check")
    == "No paradox now! These faces can be labeled. Still to label: B, C and D."
  _ = sitting.say("label tfff")
  expect sitting.say("check") == """
    No paradox now, but these labels don't work:
      D is labeled false, but under your labels its claim is true.
    """
  _ = sitting.say("true d")
  expect sitting.say("check") == """
    The table agrees with itself.
    You win, with 4 checks and no hints!
    Type next for level 2, or new for another like this.
    """
}

test "a solved table stays as it is" {
  var sitting = ring_session()
  sitting.say_all(["turn b", "label tfft", "check"])
  solved = copy sitting
  expect sitting.say(
    each(
      "turn b",
      "false a",
      "label ffff",
      "suppose a true",
      "suppose h true",
      "keep",
      "undo",
      "undo b",
      "undo h",
      "reset",
      "check",
      "hint",
    )
  ).starts_with("This deal is solved.")
  expect sitting == solved
}

test "a refused move says why" {
  var sitting = ring_session()
  expect sitting.say("turn a b") == "Only 1 card may be turned at a time."
  expect sitting.say(each("true a e", "suppose H true", "suppose a true e false"))
    == "The cards on the table are A, B, C and D."
  expect sitting.say(each("label tft", "label tftftftft"))
    == "Give one T or F for each of the 4 cards."
  expect sitting == ring_session()
  _ = sitting.say("turn a")
  expect sitting.say("turn b")
    == "Only 1 card may be turned at a time. Turned so far: A. Turn a card again to put it back."
}

test "reset puts the cards back and takes the labels off" {
  var sitting = ring_session()
  sitting.say_all(["turn b", "true a", "false c", "reset"])
  dealt = ring_session().game
  expect sitting.game.position == dealt.position
  expect sitting.game.deal == dealt.deal and sitting.game.to_keep is none
  expect Session { ..sitting, game: dealt } == ring_session()
}

test "new keeps the level unless it's given, and next stops at the last" {
  var sitting = ring_session()
  expect sitting.say("next").starts_with("Level 2, deal 77.")
  expect sitting.say("new").starts_with("Level 2, deal 77.")
  expect sitting.say("new 5 3").starts_with("Level 5, deal 3.")
  expect sitting.say("next").starts_with("Level 5, deal 77.")
}

test "hints lead from a wrong turn to the win, and are counted" {
  var sitting = ring_session()
  _ = sitting.say("turn d")
  expect sitting.say("hint") == "Hint: D has to go back. Type: turn D"
  _ = sitting.say("turn d")
  expect sitting.say("hint") == "Hint: B has to be turned. Type: turn B"
  sitting.say_all(["turn b", "label tftf"])
  expect sitting.say("hint") == """
    You rightly have A true and B false.
      Suppose C is true.
        With A and C true, B's claim holds, yet B is false. Contradiction!
    Hint: C is false. Type: false C
    """
  _ = sitting.say("false c")
  expect sitting.say("hint") == """
    You rightly have A true and B and C false.
      Suppose D is false.
        With A true and C false, D's claim holds, yet D is false. Contradiction!
    Hint: D is true. Type: true D
    """
  _ = sitting.say("true d")
  expect sitting.say("hint") == "There's nothing left to change. Type check."
  expect sitting.say("check").contains("You win, with 1 check and 4 hints!")
}

test "label replaces every label, and leaves the cards as they lie" {
  var sitting = ring_session()
  sitting.say_all(["turn b", "true a b", "false c", "label fttf"])
  expect List.filled_by(5, seat => sitting.game.label_of(seat)) == [false, true, true, false, none]
  expect sitting.game.position.turned == CardSet.of([1])
}

test "reset keeps the counts of checks and hints" {
  var sitting = ring_session()
  sitting.say_all(["check", "hint", "reset", "turn b", "label tfft"])
  expect sitting.say("check").contains("You win, with 2 checks and 1 hint!")
}

// Returns what a hint tells the player to type.
fn command_in(hint: Str) -> Text {
  (_, some(command)) = hint.cut_text("Type: ") else panic("'{hint}' gives no command")
  command
}

test "a hint to turn a card back can be typed in" {
  var sitting = ring_session()
  _ = sitting.say("turn d")
  _ = sitting.say(command_in(sitting.say("hint")))
  expect sitting.game.position.turned.is_empty()
}

test "a hint to label a card can be typed in" {
  var sitting = ring_session()
  _ = sitting.say("turn b")
  _ = sitting.say(command_in(sitting.say("hint")))
  expect sitting.game.label_of(0) == true
}

test "typing what the hints say wins, with one hint for each thing that's wrong" (
  id: DealId,
  turns: List<Seat>,
  labels: List<(Seat, Bool)>,
) {
  set_time_limit(120s)
  var sitting = Session.new(id)
  for seat in turns { _ = sitting.say("turn {letter(seat)}") }
  for (seat, label) in labels { _ = sitting.say("{label} {letter(seat)}") }

  repair = sitting.game.deal.repair
  seats = sitting.game.layout().everyone().seats()
  wrong_faces =
    seats.count(seat => sitting.game.position.turned.has(seat) != repair.turned.has(seat))
  wrong_labels = seats.count(seat => sitting.game.label_of(seat) != repair.labels.has(seat))
  wrong = wrong_faces + wrong_labels
  for _ in 0..wrong { _ = sitting.say(command_in(sitting.say("hint"))) }

  expect sitting.say("hint") == "There's nothing left to change. Type check."
  expect sitting.say("check").contains("You win") and sitting.score.hints == wrong
}

test "each example in the help can be typed in" {
  for line in ring_session().say("help").lines() {
    if line.cut_text("  ") is (example, some(_)) { expect commands.parse(example) is not none }
  }
}

expect ring_session().opening().last()
  == "Try: turn B, suppose A true, true A C, false D, check, hint, or help."

test "a supposition is followed to a contradiction, or until every card agrees" {
  var sitting = played(1, 1, ["turn A"])
  expect sitting.say("suppose B true") == """
    Supposing B true:
      B is true, so its claim holds. That makes A true.
      A is true, so its claim holds. That makes C and D false.
      With D false, C's claim holds, yet C is false. Contradiction!
    These faces don't allow that.
    """
  expect sitting.say("Suppose A is false") == """
    Supposing A false:
      With A false, B's claim fails, so B is false.
      With A and B false, D's claim holds, so D is true.
      With D true, C's claim fails, so C is false.
    Every card agrees. Type keep to use these labels.
    """
  expect sitting.say("suppose a, b are false and D true") == """
    Supposing D true and A and B false:
      With D true, C's claim fails, so C is false.
    Every card agrees. Type keep to use these labels.
    """
}

test "a supposition can leave cards open, and neither reads nor changes the table's labels" {
  var sitting = played(3, 42, ["turn B F", "true A D"])
  shown = sitting.say("show")
  expect sitting.say("suppose A false") == """
    Supposing A false:
    Nothing more follows directly. Still open: B, C, D, E and F.
    """
  expect sitting.say("suppose D false") == """
    Supposing D false:
      With D false, E's claim holds, so E is true.
    Nothing more follows directly. Still open: A, B, C and F.
    """
  expect sitting.say("show") == shown
}

test "a supposition looks again from A after each step, and can fail before any" {
  var sitting = played(2, 7, ["turn D"])
  expect sitting.say("suppose A true") == """
    Supposing A true:
      A is true, so its claim holds. That makes D false.
      D is false, so its claim fails. That makes C false.
      C is false, so its claim fails. That makes E true.
      With E true, B's claim holds, so B is true.
    Every card agrees. Type keep to use these labels.
    """
  expect sitting.say("suppose E true") == """
    Supposing E true:
      With E true, B's claim holds, so B is true.
      With E true, C's claim fails, so C is false.
      With C false, D's claim fails, so D is false.
      With D false, A's claim holds, so A is true.
    Every card agrees. Type keep to use these labels.
    """
  expect sitting.say("suppose E false") == """
    Supposing E false:
      With E false, E's claim holds, yet E is false. Contradiction!
    These faces don't allow that.
    """
}

const nothing_to_keep = "Nothing to keep. Try: suppose A true"

// Returns the table's labels, such as "TF?T".
fn Session.marks(self) -> Text {
  marks = @game.layout().everyone().seats().map(seat => match @game.label_of(seat) {
    some(true) => "T"
    some(false) => "F"
    none => "?"
  })

  marks.join("")
}

test "keep shows the table with the supposition's labels, and it takes a check to win" {
  var sitting = played(1, 1, ["turn A", "suppose B true", "Suppose A is false"])
  expect sitting.say("keep") == played(1, 1, ["turn A"]).say("label FFFT")
  expect not sitting.is_solved
  expect sitting.say("check") == """
    The table agrees with itself.
    You win, with 1 check, 2 suppositions and no hints!
    Type next for level 2, or new for another like this.
    """
}

test "keep replaces only the supposition's labels, and can be repeated" {
  var sitting =
    played(3, 42, ["turn B F", "true A D", "suppose A false", "suppose D false", "keep"])
  expect sitting.marks() == "T??FT?"
  sitting.say_all([each("clear E", "false E", "true D"), "keep"])
  expect sitting.marks() == "T??FT?"
}

expect played(1, 1, []).say("keep") == nothing_to_keep

test "there's nothing to keep after a contradiction, a turn, a reset or a new deal" {
  var sitting = played(2, 7, ["turn D", "suppose A true"])
  lines = each("suppose E false", "turn D", "turn D;turn D", "reset", "new 2 7", "next")
  sitting.say_all(lines.split(';').list())
  before = copy sitting
  expect sitting.say("keep") == nothing_to_keep and sitting == before
}

test "a reset that turns nothing back still leaves nothing to keep" {
  var sitting = played(3, 42, ["suppose A false", "keep"])
  expect sitting.marks() == "F?????"
  _ = sitting.say("reset")
  expect sitting.say("keep") == nothing_to_keep
}

test "refused commands, labels and questions leave the supposition as it was" {
  var sitting = played(1, 1, ["turn A", "suppose a, b are false and D true"])
  sitting.say_all([
    "suppose H true", "turn B", "turn H", "label TTTF", "check", "hint", "show", "keep",
  ])

  expect sitting.marks() == "FFFT"
}

test "the score counts only this deal's accepted suppositions" {
  var sitting = played(1, 1, ["suppose A true", "new 1 1", "turn A", "suppose A false"])
  sitting.say_all(["suppose H true", "keep", "keep"])
  expect sitting.say("check").contains("\nYou win, with 1 check, 1 supposition and no hints!\n")
}

test "reset keeps the count of suppositions" {
  var sitting = played(2, 7, ["turn D", "suppose A true", "suppose E true", "suppose E false"])
  sitting.say_all(["suppose A true", "reset", "turn D", "label TTFFT"])
  expect sitting.say("check").contains("\nYou win, with 1 check, 4 suppositions and no hints!\n")
}

expect ring_session().say("circles") == "A, B and C, as dealt: standing."

test "circles lists each paradox once, through a reset, until the next deal" {
  var sitting = played(5, 42, [])
  expect sitting.say("circles") == "A and H, as dealt: standing."
  sitting.say_all(["turn C", "check"])
  expect sitting.say("circles") == "A and H, as dealt: standing."
  sitting.say_all(["turn H", "check", "check"])
  expect sitting.say("circles") == """
    A and H, as dealt: broken.
    A, E and H, with H turned: standing.
    """
  for line in ["reset", "check"] {
    _ = sitting.say(line)
    expect sitting.say("circles") == """
      A and H, as dealt: standing.
      A, E and H, with H turned: broken.
      """
  }

  _ = sitting.say("new 1 1")
  expect sitting.say("circles") == "A, B, C and D, as dealt: standing."
  _ = sitting.say("next")
  expect sitting.say("circles") == played(2, 77, []).say("circles")
}

test "a paradox that hasn't been shown isn't listed" {
  var sitting = played(5, 42, ["turn H", "suppose A true", "hint", "circles"])
  expect sitting.say("circles") == "A and H, as dealt: broken."
}

test "circles isn't a check, and works on a solved table" {
  var sitting = played(1, 1, ["turn A", "label FFFT", "circles"])
  expect sitting.say("check").contains("You win, with 1 check and no hints!")
  expect sitting.say("circles") == "A, B, C and D, as dealt: broken."
}

test "only a hint about a label gives a reason, and A's starts from no labels" {
  var sitting = played(1, 1, [])
  expect sitting.say("hint") == "Hint: A has to be turned. Type: turn A"
  _ = sitting.say("turn A")
  expect sitting.say("hint") == """
      Suppose A is true.
        A is true, so its claim holds. That makes C and D false.
        With D false, C's claim holds, yet C is false. Contradiction!
    Hint: A is false. Type: false A
    """
  sitting.say_all(["false A", "true B"])
  expect sitting.say("hint") == """
    You rightly have A false.
      Suppose B is true.
        With A false, B's claim fails, yet B is true. Contradiction!
    Hint: B is false. Type: false B
    """
  sitting.say_all(["label FFFT", "hint"])
  expect sitting.say("check").contains("You win, with 1 check and 3 hints!")
}

test "a reason may use any upward face, but no later card's label" {
  var sitting = played(3, 42, ["turn B F"])
  expect sitting.say("hint") == """
      Suppose A is true.
        A is true, so its claim holds. That makes C and E false.
        E is false, so its claim fails. That makes B, D and F true.
        With B, D and F true, D's claim fails, yet D is true. Contradiction!
    Hint: A is false. Type: false A
    """
  _ = sitting.say("label FFTFTT")
  expect sitting.say("hint") == """
    You rightly have C true and A and B false.
      Suppose D is false.
        With C true and D false, B's claim holds, yet B is false. Contradiction!
    Hint: D is true. Type: true D
    """
}

test "the help lists suppose, keep and circles" {
  expect ring_session().say("help").contains("\n{each("suppose", "keep", "circles")} ")
}

const nothing_to_undo = "Nothing to undo."

test "undo takes back each kind of move, as far as the table as dealt" {
  var sitting = played(1, 1, []), tables = List<Text>()
  expect sitting.say("undo") == nothing_to_undo
  for move in ["turn A", "true B", "false B C", "clear C", "label TTFF", "keep", "reset"] {
    tables.push(sitting.say("show"))
    sitting.say_all(["suppose A false", move])
  }

  for shown in reverse tables { expect sitting.say("undo") == shown }
  expect sitting.say("undo") == nothing_to_undo
}

test "a command that changes no face or label isn't a move" {
  var sitting = played(2, 7, ["turn D", "true A", "true A", "clear B", "turn B", "show", "hint"])
  expect sitting.say("undo") == played(2, 7, []).say("turn D")
  expect sitting.say("undo") == played(2, 7, []).say("show")
  _ = sitting.say("reset")
  expect sitting.say("undo") == nothing_to_undo
}

test "a label or a keep that repeats the table's labels isn't a move" {
  var sitting = played(1, 1, ["turn A", "suppose A false", "keep", each("keep", "label FFFT")])
  expect sitting.say("undo") == played(1, 1, []).say("turn A")
}

test "a new deal forgets the moves" {
  expect played(5, 42, ["true A", each("new 1 1", "new 5 42", "next")]).say("undo")
    == nothing_to_undo
}

test "an undo that turns a card leaves nothing to keep, and none brings a supposition back" {
  var sitting = played(1, 1, ["turn A", "suppose A false", "undo"])
  expect sitting.say("keep") == nothing_to_keep
  sitting.say_all(["turn A", "suppose A false", each("turn A", "reset"), "undo"])

  expect sitting.say("keep") == nothing_to_keep
  _ = sitting.say("label FFFT")
  expect sitting.say("check").contains("\nYou win, with 1 check, 2 suppositions and no hints!\n")
}

test "an undo that turns no card leaves the supposition, even if it takes back a reset" {
  sitting = played(3, 42, ["true B", "reset", "suppose A false", "undo", "keep"])
  expect sitting.marks() == "FT????"
}

test "undo leaves the circles listed" {
  expect played(5, 42, ["turn H", "check", "undo"]).say("circles") == """
    A and H, as dealt: standing.
    A, E and H, with H turned: broken.
    """
}

test "undo gives no check or hint back" {
  var sitting = played(1, 1, ["turn B", "check", "hint", "undo", "turn A", "label FFFT"])
  expect sitting.say("check").contains("\nYou win, with 2 checks and 1 hint!\n")
}

test "undo takes back the named cards' part of a move, and the rest is still the latest" {
  var sitting = played(1, 1, ["turn A", "label TTFF", "suppose A false", "keep"])
  expect sitting.say("undo C") == "Nothing to undo for C in the latest move."
  expect sitting.say("Undo b and c") == played(1, 1, ["turn A"]).say("label FTFT")
  expect sitting.say("undo CB") == "Nothing to undo for B and C in the latest move."
  expect sitting.say("undo") == played(1, 1, ["turn A"]).say("label TTFF")
  _ = sitting.say("keep")
  expect sitting.say("check").contains("\nYou win, with 1 check, 1 supposition and no hints!\n")
  expect sitting.say("undo")
    == "This deal is solved. Type next for level 2, or new for another like this."
}

test "a card gets back its face and its label, and a move with nothing left is gone" {
  var sitting = played(3, 42, ["turn B F", "false A B", "reset"])
  expect sitting.say("undo B") == played(3, 42, ["turn B"]).say("false B")
  expect sitting.say("circles") == "B, C and D, as dealt: broken."
  expect sitting.say("undo a, f") == played(3, 42, ["turn B F"]).say("false A B")
  expect sitting.say("undo A") == played(3, 42, ["turn B F"]).say("false B")
  expect sitting.say("undo F") == "Nothing to undo for F in the latest move."
  expect sitting.say("undo") == played(3, 42, []).say("turn B F")
  expect sitting.say("undo F") == played(3, 42, []).say("turn B")
  expect sitting.say("undo B") == played(3, 42, []).say("show")
  expect sitting.say(each("undo", "undo B")) == nothing_to_undo
}

test "what's left of a move waits under a later one" {
  var sitting = played(1, 1, ["true A B", "undo A", "false A B", "undo"])
  expect sitting.marks() == "?T??"
  expect sitting.say("undo A") == "Nothing to undo for A in the latest move."
  _ = sitting.say("undo B")
  expect sitting == played(1, 1, [])
}

test "undo reports a card that's off the table first" {
  var sitting = played(1, 1, [each("show", "true A", "true B")])
  before = copy sitting
  expect sitting.say(each("undo E", "undo A H")) == "The cards on the table are A, B, C and D."
  expect sitting == before
}

test "an undo that would go over the turn limit is refused" {
  var sitting = played(1, 1, ["turn B", "turn A B", "suppose A false"])
  before = copy sitting
  (undo, advice) = each(("undo B", "undo A B"), ("undo B C", "undo A B C"))
  expect sitting.say(undo) == """
    That would leave 2 cards turned, and the limit is 1.
    To make room, take back more of the move. Type: {advice}
    """
  expect sitting.say("turn B")
    == "Only 1 card may be turned at a time. Turned so far: A. Turn a card again to put it back."
  expect sitting == before
  sitting.say_all(each("undo", "undo A B", "undo A;undo B").split(';').list())
  expect sitting.game == played(1, 1, ["turn B"]).game
}

test "a refused undo says what to type, and that takes the move back" {
  var sitting = played(1, 1, ["turn A", "turn A B"])
  expect sitting.say("undo A") == """
    That would leave 2 cards turned, and the limit is 1.
    To make room, take back more of the move. Type: undo A B
    """
  expect sitting.say("undo A B") == played(1, 1, []).say("turn A")
  expect sitting.say("undo") == played(1, 1, []).say("show")
  expect sitting.say("undo") == nothing_to_undo
}

test "a refused undo lists every card that the move left turned, even if fewer would do" {
  var sitting = played(5, 42, ["turn A B", "turn A C D"])
  expect sitting.say("undo A") == """
    That would leave 4 cards turned, and the limit is 3.
    To make room, take back more of the move. Type: undo A C D
    """
  expect sitting.say("undo C") == played(5, 42, []).say("turn B D")
  expect sitting.say("undo A") == played(5, 42, []).say("turn A B D")
  expect sitting.say("turn E").starts_with("Only 3 cards may be turned at a time. Turned so far")
  expect sitting.say("undo") == played(5, 42, []).say("turn A B")
}

test "a refused undo lists every named card, and no other that's already been taken back" {
  var sitting = played(3, 42, ["turn A B", "turn A B C D", "suppose A true"])
  expect sitting.say("undo e, b and a") == """
    That would leave 4 cards turned, and the limit is 2.
    To make room, take back more of the move. Type: undo A B C D E
    """
  _ = sitting.say("undo C")
  expect sitting.say("undo A B") == """
    That would leave 3 cards turned, and the limit is 2.
    To make room, take back more of the move. Type: undo A B D
    """
  expect sitting.say("undo A B D") == played(3, 42, []).say("turn A B")
  expect sitting.say("undo") == played(3, 42, []).say("show")
}

// Types this undo. If it's refused though it has something to take back, types what the reply says
// to, which has to give each named card back. Returns whether it came to that.
fn follows_advice(take sitting: Session, named: CardSet) -> Bool {
  game = copy sitting.game
  reply = sitting.say("undo {names(named)}")
  if reply.starts_with("Level ") or reply.starts_with("Nothing to undo") { return false }
  expect sitting.game == game

  expect sitting.say(command_in(reply)).starts_with("Level ")
  before = game.past.last() else panic("there was no move")
  for seat in named.seats() {
    expect sitting.game.position.turned.has(seat) == before.turned.has(seat)
    expect sitting.game.position.labeled.has(seat) == before.labeled.has(seat)
    expect sitting.game.position.labels.has(seat) == before.labels.has(seat)
  }

  true
}

test "whatever was played, typing what a refused undo says gives the named cards back" {
  level = each(1..=5)
  var sitting = played(level, 42, []), rng = random.new(level), followed = 0
  seats = sitting.game.layout().everyone().seats()
  for _ in 0..100 {
    // An undo can only go over the limit after a turn that puts cards back and turns others.
    picked = CardSet.of(rng.sample(seats, sitting.game.deal.turn_limit))
    swapped = picked.toggling(sitting.game.position.turned)
    _ = sitting.say(match rng.below(4) {
      0 => "{rng.below(2) == 0} {names(picked)}"
      1 => "undo {letter(seats[rng.below(seats.size)])}"
      else => if swapped.is_empty() { "reset" } else { "turn {names(swapped)}" }
    })

    for bits in 1..(1 << seats.size) {
      if follows_advice(sitting, CardSet { bits: u8(bits) }) { followed += 1 }
    }
  }

  expect followed >= 100
}

test "only the part that's taken back decides whether there's still something to keep" {
  var sitting = played(3, 42, ["turn B", "true C", "reset", "suppose A false", "undo C", "keep"])
  expect sitting.marks() == "F?T???"
  sitting.say_all(["undo", "undo B"])
  expect sitting.say("keep") == nothing_to_keep
}

expect ring_session()
  .say("help")
  .contains(
    "\nundo            take back the latest move, or with \"undo B\", B's part of it\nreset "
  )
