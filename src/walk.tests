import ./paradox
import ./samples { layout_of }

fn knowing(trues: [Seat], falses: [Seat]) -> Known {
  Known { trues: CardSet.of(trues), falses: CardSet.of(falses) }
}

test "the liar fails at once, either way" {
  layout = layout_of([:one(0, false)])
  expect through(layout, layout.everyone()) == :suppose(0, :clash(0), :clash(0))
}

test "a pair is followed around and back" {
  layout = layout_of([:one(1, true), :one(0, false)])
  expect through(layout, layout.everyone()) == :suppose(
    0,
    :deduce(0, knowing([0, 1], []), :clash(1)),
    :deduce(0, knowing([], [0, 1]), :clash(1)),
  )
}

test "the longest ring takes one supposition and one step for each card" {
  ring = layout_of(List.filled_by(8, seat => cards.Sentence.one((seat + 1) % 8, seat != 0)))
  expect through(ring, ring.everyone()).length() == 2 * (1 + 8)
}

test "a walk can pass through a card that isn't cited" {
  // A only works if C is false, and B only works if C is true.
  layout = layout_of([:different(0, 2), :same(1, 2), :one(2, true)])
  expect through(layout, CardSet.of([0, 1]))
    == :suppose(2, :suppose(0, :clash(0), :clash(0)), :suppose(1, :clash(1), :clash(1)))
}

test "every paradox has a walk" (layout: Layout) {
  if paradox.smallest_circle(layout) is some(circle) {
    expect through(layout, circle).length() >= 1
  }
}
