// Taking moves back, whole and in part.
import ../session { nothing_to_keep, nothing_to_undo, played }

test "undo takes back each kind of move, as far as the table as dealt" {
  var sitting = played(1, 1, []), tables = List<Text>()
  expect sitting.say("undo") == nothing_to_undo
  for move in ["turn A", "true B", "false B C", "clear C", "label TTFF", "keep", "reset"] {
    tables.push(sitting.say("show"))
    sitting.say_all(["suppose A false", move])
  }

  for shown in reverse tables { expect sitting.say("undo") == shown }
  expect sitting.say("undo") == nothing_to_undo
}

test "a command that changes no face or label isn't a move" {
  var sitting = played(2, 7, ["turn D", "true A", "true A", "clear B", "turn B", "show", "hint"])
  expect sitting.say("undo") == played(2, 7, []).say("turn D")
  expect sitting.say("undo") == played(2, 7, []).say("show")
  _ = sitting.say("reset")
  expect sitting.say("undo") == nothing_to_undo
}

test "a label or a keep that repeats the table's labels isn't a move" {
  var sitting = played(1, 1, ["turn A", "suppose A false", "keep", each("keep", "label FFFT")])
  expect sitting.say("undo") == played(1, 1, []).say("turn A")
}

test "a new deal forgets the moves" {
  expect played(5, 42, ["true A", each("new 1 1", "new 5 42", "next")]).say("undo")
    == nothing_to_undo
}

test "an undo that turns a card leaves nothing to keep, and none brings a supposition back" {
  var sitting = played(1, 1, ["turn A", "suppose A false", "undo"])
  expect sitting.say("keep") == nothing_to_keep
  sitting.say_all(["turn A", "suppose A false", each("turn A", "reset"), "undo"])

  expect sitting.say("keep") == nothing_to_keep
  _ = sitting.say("label FFFT")
  expect sitting.say("check").contains("\nYou win, with 1 check, 2 suppositions and no hints!\n")
}

test "an undo that turns no card leaves the supposition, even if it takes back a reset" {
  sitting = played(3, 42, ["true B", "reset", "suppose A false", "undo", "keep"])
  expect sitting.marks() == "FT????"
}

test "undo leaves the circles listed" {
  expect played(5, 42, ["turn H", "check", "undo"]).say("circles") == """
    A and H, as dealt: standing.
    A, E and H, with H turned: broken.
    """
}

test "undo gives no check or hint back" {
  var sitting = played(1, 1, ["turn B", "check", "hint", "undo", "turn A", "label FFFT"])
  expect sitting.say("check").contains("\nYou win, with 2 checks and 1 hint!\n")
}

test "undo takes back the named cards' part of a move, and the rest is still the latest" {
  var sitting = played(1, 1, ["turn A", "label TTFF", "suppose A false", "keep"])
  expect sitting.say("undo C") == "Nothing to undo for C in the latest move."
  expect sitting.say("Undo b and c") == played(1, 1, ["turn A"]).say("label FTFT")
  expect sitting.say("undo CB") == "Nothing to undo for B and C in the latest move."
  expect sitting.say("undo") == played(1, 1, ["turn A"]).say("label TTFF")
  _ = sitting.say("keep")
  expect sitting.say("check").contains("\nYou win, with 1 check, 1 supposition and no hints!\n")
  expect sitting.say("undo")
    == "This deal is solved. Type next for level 2, or new for another like this."
}

test "a card gets back its face and its label, and a move with nothing left is gone" {
  var sitting = played(3, 42, ["turn B F", "false A B", "reset"])
  expect sitting.say("undo B") == played(3, 42, ["turn B"]).say("false B")
  expect sitting.say("circles") == "B, C and D, as dealt: broken."
  expect sitting.say("undo a, f") == played(3, 42, ["turn B F"]).say("false A B")
  expect sitting.say("undo A") == played(3, 42, ["turn B F"]).say("false B")
  expect sitting.say("undo F") == "Nothing to undo for F in the latest move."
  expect sitting.say("undo") == played(3, 42, []).say("turn B F")
  expect sitting.say("undo F") == played(3, 42, []).say("turn B")
  expect sitting.say("undo B") == played(3, 42, []).say("show")
  expect sitting.say(each("undo", "undo B")) == nothing_to_undo
}

test "what's left of a move waits under a later one" {
  var sitting = played(1, 1, ["true A B", "undo A", "false A B", "undo"])
  expect sitting.marks() == "?T??"
  expect sitting.say("undo A") == "Nothing to undo for A in the latest move."
  _ = sitting.say("undo B")
  expect sitting == played(1, 1, [])
}

test "undo reports a card that's off the table first" {
  var sitting = played(1, 1, [each("show", "true A", "true B")])
  before = copy sitting
  expect sitting.say(each("undo E", "undo A H")) == "The cards on the table are A, B, C and D."
  expect sitting == before
}

test "only the part that's taken back decides whether there's still something to keep" {
  var sitting = played(3, 42, ["turn B", "true C", "reset", "suppose A false", "undo C", "keep"])
  expect sitting.marks() == "F?T???"
  sitting.say_all(["undo", "undo B"])
  expect sitting.say("keep") == nothing_to_keep
}
