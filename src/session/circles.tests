// The list of paradoxes that a deal has shown.
import ../session { played, ring_sitting }

expect ring_sitting().say("circles") == "A, B and C, as dealt: standing."

test "circles lists each paradox once, through a reset, until the next deal" {
  var sitting = played(5, 42, [])
  expect sitting.say("circles") == "A and H, as dealt: standing."
  sitting.say_all(["turn C", "check"])
  expect sitting.say("circles") == "A and H, as dealt: standing."
  sitting.say_all(["turn H", "check", "check"])
  expect sitting.say("circles") == """
    A and H, as dealt: broken.
    A, E and H, with H turned: standing.
    """
  for line in ["reset", "check"] {
    _ = sitting.say(line)
    expect sitting.say("circles") == """
      A and H, as dealt: standing.
      A, E and H, with H turned: broken.
      """
  }

  _ = sitting.say("new 1 1")
  expect sitting.say("circles") == "A, B, C and D, as dealt: standing."
  _ = sitting.say("next")
  expect sitting.say("circles") == played(2, 77, []).say("circles")
}

test "a paradox that hasn't been shown isn't listed" {
  var sitting = played(5, 42, ["turn H", "suppose A true", "hint", "circles"])
  expect sitting.say("circles") == "A and H, as dealt: broken."
}

test "circles isn't a check, and works on a solved table" {
  var sitting = played(1, 1, ["turn A", "label FFFT", "circles"])
  expect sitting.say("check").contains("You win, with 1 check and no hints!")
  expect sitting.say("circles") == "A, B, C and D, as dealt: broken."
}
