// The help, and the opening's suggestion of what to type.
import ../commands
import ../session { ring_sitting }

test "each example in the help can be typed in" {
  for line in ring_sitting().say("help").lines() {
    if line.cut_text("  ") is (example, some(_)) { expect commands.parse(example) is not none }
  }
}

test "the help lists suppose, keep and circles" {
  expect ring_sitting().say("help").contains("\n{each("suppose", "keep", "circles")} ")
}

expect ring_sitting()
  .say("help")
  .contains(
    "\nundo            take back the latest move, or with \"undo B\", B's part of it\nreset "
  )

expect ring_sitting().session.opening().last()
  == "Try: turn B, suppose A true, true A C, false D, check, hint, or help."
