import ./samples { layout_of }

test "the liar is a circle of one" {
  expect smallest_circle(layout_of([:one(0, true), :one(1, false)])) == CardSet.of([1])
}

test "a ring of denials is a paradox just when its length is odd" {
  size = each(1..=8)
  ring = layout_of(List.filled_by(size, seat => cards.Sentence.one((seat + 1) % size, false)))
  expect smallest_circle(ring) == if size % 2 == 1 { ring.everyone() } else { none }
}

test "bystanders and longer circles aren't cited" {
  layout = layout_of([
    :one(1, false),
    :one(2, false),
    :one(0, false),
    :one(4, true),
    :one(5, true),
    :one(4, false),
  ])
  expect smallest_circle(layout) == CardSet.of([4, 5])
}

test "two cards that need opposite labels on a third are a contradiction" {
  // B is only a liar while C is false, and A only works if C is false.
  layout = layout_of([:different(0, 2), :same(1, 2), :one(2, true)])
  expect smallest_circle(layout) == CardSet.of([0, 1])
}

expect smallest_circle(layout_of([])) is none

test "a circle has cards, and they are all on the table" (layout: Layout) {
  if smallest_circle(layout) is some(circle) {
    expect not circle.is_empty() and circle.is_on_table(layout.cards)
  }
}
