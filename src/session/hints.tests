// Hints, their reasons, and typing in what they say.
import ../cards { Seat }
import ../dealer { DealId }
import ../session { command_in, played, ring_sitting }
import ../wording { letter }

test "hints lead from a wrong turn to the win, and are counted" {
  var sitting = ring_sitting()
  _ = sitting.say("turn d")
  expect sitting.say("hint") == "Hint: D has to go back. Type: turn D"
  _ = sitting.say("turn d")
  expect sitting.say("hint") == "Hint: B has to be turned. Type: turn B"
  sitting.say_all(["turn b", "label tftf"])
  expect sitting.say("hint") == """
    You rightly have A true and B false.
      Suppose C is true.
        With A and C true, B's claim holds, yet B is false. Contradiction!
    Hint: C is false. Type: false C
    """
  _ = sitting.say("false c")
  expect sitting.say("hint") == """
    You rightly have A true and B and C false.
      Suppose D is false.
        With A true and C false, D's claim holds, yet D is false. Contradiction!
    Hint: D is true. Type: true D
    """
  _ = sitting.say("true d")
  expect sitting.say("hint") == "There's nothing left to change. Type check."
  expect sitting.say("check").contains("You win, with 1 check and 4 hints!")
}

test "a hint to turn a card back can be typed in" {
  var sitting = ring_sitting()
  _ = sitting.say("turn d")
  _ = sitting.say(command_in(sitting.say("hint")))
  expect sitting.session.game.position.turned.is_empty()
}

test "a hint to label a card can be typed in" {
  var sitting = ring_sitting()
  _ = sitting.say("turn b")
  _ = sitting.say(command_in(sitting.say("hint")))
  expect sitting.session.game.label_of(0) == true
}

test "only a hint about a label gives a reason, and A's starts from no labels" {
  var sitting = played(1, 1, [])
  expect sitting.say("hint") == "Hint: A has to be turned. Type: turn A"
  _ = sitting.say("turn A")
  expect sitting.say("hint") == """
      Suppose A is true.
        A is true, so its claim holds. That makes C and D false.
        With D false, C's claim holds, yet C is false. Contradiction!
    Hint: A is false. Type: false A
    """
  sitting.say_all(["false A", "true B"])
  expect sitting.say("hint") == """
    You rightly have A false.
      Suppose B is true.
        With A false, B's claim fails, yet B is true. Contradiction!
    Hint: B is false. Type: false B
    """
  sitting.say_all(["label FFFT", "hint"])
  expect sitting.say("check").contains("You win, with 1 check and 3 hints!")
}

test "a reason may use any upward face, but no later card's label" {
  var sitting = played(3, 42, ["turn B F"])
  expect sitting.say("hint") == """
      Suppose A is true.
        A is true, so its claim holds. That makes C and E false.
        E is false, so its claim fails. That makes B, D and F true.
        With B, D and F true, D's claim fails, yet D is true. Contradiction!
    Hint: A is false. Type: false A
    """
  _ = sitting.say("label FFTFTT")
  expect sitting.say("hint") == """
    You rightly have C true and A and B false.
      Suppose D is false.
        With C true and D false, B's claim holds, yet B is false. Contradiction!
    Hint: D is true. Type: true D
    """
}

test "typing what the hints say wins, with one hint for each thing that's wrong" (
  id: DealId,
  turns: List<Seat>,
  labels: List<(Seat, Bool)>,
) {
  set_time_limit(120s)
  var sitting = played(id.level, id.number, [])
  for seat in turns { _ = sitting.say("turn {letter(seat)}") }
  for (seat, label) in labels { _ = sitting.say("{label} {letter(seat)}") }

  game = sitting.session.game
  repair = game.deal.repair
  seats = game.layout().everyone().seats()
  wrong_faces = seats.count(seat => game.position.turned.has(seat) != repair.turned.has(seat))
  wrong_labels = seats.count(seat => game.label_of(seat) != repair.labels.has(seat))
  wrong = wrong_faces + wrong_labels
  for _ in 0..wrong { _ = sitting.say(command_in(sitting.say("hint"))) }

  expect sitting.say("hint") == "There's nothing left to change. Type check."
  expect sitting.say("check").contains("You win") and sitting.session.score.hints == wrong
}
