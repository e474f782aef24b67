// Following a supposition, and keeping its labels.
import ../session { nothing_to_keep, played }

test "a supposition is followed to a contradiction, or until every card agrees" {
  var sitting = played(1, 1, ["turn A"])
  expect sitting.say("suppose B true") == """
    Supposing B true:
      B is true, so its claim holds. That makes A true.
      A is true, so its claim holds. That makes C and D false.
      With D false, C's claim holds, yet C is false. Contradiction!
    These faces don't allow that.
    """
  expect sitting.say("Suppose A is false") == """
    Supposing A false:
      With A false, B's claim fails, so B is false.
      With A and B false, D's claim holds, so D is true.
      With D true, C's claim fails, so C is false.
    Every card agrees. Type keep to use these labels.
    """
  expect sitting.say("suppose a, b are false and D true") == """
    Supposing D true and A and B false:
      With D true, C's claim fails, so C is false.
    Every card agrees. Type keep to use these labels.
    """
}

test "a supposition can leave cards open, and neither reads nor changes the table's labels" {
  var sitting = played(3, 42, ["turn B F", "true A D"])
  shown = sitting.say("show")
  expect sitting.say("suppose A false") == """
    Supposing A false:
    Nothing more follows directly. Still open: B, C, D, E and F.
    """
  expect sitting.say("suppose D false") == """
    Supposing D false:
      With D false, E's claim holds, so E is true.
    Nothing more follows directly. Still open: A, B, C and F.
    """
  expect sitting.say("show") == shown
}

test "a supposition looks again from A after each step, and can fail before any" {
  var sitting = played(2, 7, ["turn D"])
  expect sitting.say("suppose A true") == """
    Supposing A true:
      A is true, so its claim holds. That makes D false.
      D is false, so its claim fails. That makes C false.
      C is false, so its claim fails. That makes E true.
      With E true, B's claim holds, so B is true.
    Every card agrees. Type keep to use these labels.
    """
  expect sitting.say("suppose E true") == """
    Supposing E true:
      With E true, B's claim holds, so B is true.
      With E true, C's claim fails, so C is false.
      With C false, D's claim fails, so D is false.
      With D false, A's claim holds, so A is true.
    Every card agrees. Type keep to use these labels.
    """
  expect sitting.say("suppose E false") == """
    Supposing E false:
      With E false, E's claim holds, yet E is false. Contradiction!
    These faces don't allow that.
    """
}

test "keep shows the table with the supposition's labels, and it takes a check to win" {
  var sitting = played(1, 1, ["turn A", "suppose B true", "Suppose A is false"])
  expect sitting.say("keep") == played(1, 1, ["turn A"]).say("label FFFT")
  expect not sitting.session.is_solved
  expect sitting.say("check") == """
    The table agrees with itself.
    You win, with 1 check, 2 suppositions and no hints!
    Type next for level 2, or new for another like this.
    """
}

test "keep replaces only the supposition's labels, and can be repeated" {
  var sitting =
    played(3, 42, ["turn B F", "true A D", "suppose A false", "suppose D false", "keep"])
  expect sitting.marks() == "T??FT?"
  sitting.say_all([each("clear E", "false E", "true D"), "keep"])
  expect sitting.marks() == "T??FT?"
}

expect played(1, 1, []).say("keep") == nothing_to_keep

test "there's nothing to keep after a contradiction, a turn, a reset or a new deal" {
  var sitting = played(2, 7, ["turn D", "suppose A true"])
  lines = each("suppose E false", "turn D", "turn D;turn D", "reset", "new 2 7", "next")
  sitting.say_all(lines.split(';').list())
  before = copy sitting
  expect sitting.say("keep") == nothing_to_keep and sitting == before
}

test "a reset that turns nothing back still leaves nothing to keep" {
  var sitting = played(3, 42, ["suppose A false", "keep"])
  expect sitting.marks() == "F?????"
  _ = sitting.say("reset")
  expect sitting.say("keep") == nothing_to_keep
}

test "refused commands, labels and questions leave the supposition as it was" {
  var sitting = played(1, 1, ["turn A", "suppose a, b are false and D true"])
  sitting.say_all([
    "suppose H true", "turn B", "turn H", "label TTTF", "check", "hint", "show", "keep",
  ])

  expect sitting.marks() == "FFFT"
}
