// The counts that a win reports.
import ../session { played, ring_sitting }

test "reset keeps the counts of checks and hints" {
  var sitting = ring_sitting()
  sitting.say_all(["check", "hint", "reset", "turn b", "label tfft"])
  expect sitting.say("check").contains("You win, with 2 checks and 1 hint!")
}

test "reset keeps the count of suppositions" {
  var sitting = played(2, 7, ["turn D", "suppose A true", "suppose E true", "suppose E false"])
  sitting.say_all(["suppose A true", "reset", "turn D", "label TTFFT"])
  expect sitting.say("check").contains("\nYou win, with 1 check, 4 suppositions and no hints!\n")
}

test "the score counts only this deal's accepted suppositions" {
  var sitting = played(1, 1, ["suppose A true", "new 1 1", "turn A", "suppose A false"])
  sitting.say_all(["suppose H true", "keep", "keep"])
  expect sitting.say("check").contains("\nYou win, with 1 check, 1 supposition and no hints!\n")
}
