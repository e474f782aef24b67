// Helpers for playing a sitting, and the tests of moves, checks and new deals. Each other subject
// has its own file in session/.
import ./samples { ring_deal }

pub const nothing_to_keep = "Nothing to keep. Try: suppose A true"
pub const nothing_to_undo = "Nothing to undo."

// A session that's played by typing lines. Other test files couldn't call methods that were added
// to Session itself.
pub data Sitting { session: Session }

// Returns a sitting at the hand-made ring, whose replies can be worked out from samples.tests. Its
// id only gives the heading and the level, since the dealer has no part in it.
pub fn ring_sitting() -> Sitting {
  Sitting { session: Session.opened(DealId { level: 1, number: 0 }, Game.new(ring_deal())) }
}

// Returns a real deal, after these commands.
pub fn played(level: dealer.Level, number: u32, lines: [Str]) -> Sitting {
  var sitting = Sitting { session: Session.new(DealId { level, number }) }
  sitting.say_all(lines)
  sitting
}

// Types a line, and returns the reply. A deal that would be random is number 77.
pub fn Sitting.say(edit self, line: Str) -> Text {
  command = commands.parse(line) else panic("the line is blank")
  @session.respond(command, 77).join("\n")
}

pub fn Sitting.say_all(edit self, lines: [Str]) {
  for line in lines { _ = @say(line) }
}

// Returns the table's labels, such as "TF?T".
pub fn Sitting.marks(self) -> Text {
  game = @session.game
  marks = game.layout().everyone().seats().map(seat => match game.label_of(seat) {
    some(true) => "T"
    some(false) => "F"
    none => "?"
  })

  marks.join("")
}

// Returns what a hint tells the player to type.
pub fn command_in(hint: Str) -> Text {
  (_, some(command)) = hint.cut_text("Type: ") else panic("'{hint}' gives no command")
  command
}

test "each check says what stands in the way, until the win" {
  var sitting = ring_sitting()
  expect sitting.say("check").starts_with("Paradox! A, B and C can't all be labeled")
  expect sitting.say("turn b").starts_with("Level 1, deal 0. Cards turned: 1 of 1.")
  _ = sitting.say("true a")
  expect sitting.say("check")
    == "No paradox now! These faces can be labeled. Still to label: B, C and D."
  _ = sitting.say("label tfff")
  expect sitting.say("check") == """
    No paradox now, but these labels don't work:
      D is labeled false, but under your labels its claim is true.
    """
  _ = sitting.say("true d")
  expect sitting.say("check") == """
    The table agrees with itself.
    You win, with 4 checks and no hints!
    Type next for level 2, or new for another like this.
    """
}

test "a solved table stays as it is" {
  var sitting = ring_sitting()
  sitting.say_all(["turn b", "label tfft", "check"])
  solved = copy sitting
  expect sitting.say(
    each(
      "turn b",
      "false a",
      "label ffff",
      "suppose a true",
      "suppose h true",
      "keep",
      "undo",
      "undo b",
      "undo h",
      "reset",
      "check",
      "hint",
    )
  ).starts_with("This deal is solved.")
  expect sitting == solved
}

test "a refused move says why" {
  var sitting = ring_sitting()
  expect sitting.say("turn a b") == "Only 1 card may be turned at a time."
  expect sitting.say(each("true a e", "suppose H true", "suppose a true e false"))
    == "The cards on the table are A, B, C and D."
  expect sitting.say(each("label tft", "label tftftftft"))
    == "Give one T or F for each of the 4 cards."
  expect sitting == ring_sitting()
  _ = sitting.say("turn a")
  expect sitting.say("turn b")
    == "Only 1 card may be turned at a time. Turned so far: A. Turn a card again to put it back."
}

test "reset puts the cards back and takes the labels off" {
  var sitting = ring_sitting()
  sitting.say_all(["turn b", "true a", "false c", "reset"])
  dealt = ring_sitting().session.game
  expect sitting.session.game.position == dealt.position
  expect sitting.session.game.deal == dealt.deal and sitting.session.game.to_keep is none
  expect Session { ..sitting.session, game: dealt } == ring_sitting().session
}

test "new keeps the level unless it's given, and next stops at the last" {
  var sitting = ring_sitting()
  expect sitting.say("next").starts_with("Level 2, deal 77.")
  expect sitting.say("new").starts_with("Level 2, deal 77.")
  expect sitting.say("new 5 3").starts_with("Level 5, deal 3.")
  expect sitting.say("next").starts_with("Level 5, deal 77.")
}

test "label replaces every label, and leaves the cards as they lie" {
  var sitting = ring_sitting()
  sitting.say_all(["turn b", "true a b", "false c", "label fttf"])
  expect List.filled_by(5, seat => sitting.session.game.label_of(seat))
    == [false, true, true, false, none]
  expect sitting.session.game.position.turned == CardSet.of([1])
}
