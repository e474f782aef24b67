import ./samples { layout_of, ring_cards }

test "a ring of three is followed around both ways" {
  expect explain(Layout { cards: ring_cards() }, CardSet.of([0, 1, 2])).join("\n") == """
    Paradox! A, B and C can't all be labeled consistently.

      A claims: My neighbor B is false.
      B claims: My neighbor C is false.
      C claims: A is false.

      Suppose A is true.
        A is true, so its claim holds. That makes B false.
        B is false, so its claim fails. That makes C true.
        With A true, C's claim fails, yet C is true. Contradiction!
      Suppose instead that A is false.
        A is false, so its claim fails. That makes B true.
        B is true, so its claim holds. That makes C false.
        With A false, C's claim holds, yet C is false. Contradiction!

    No labels can work until at least one of A, B and C shows its other side.
    """
}

test "a tally is quoted with the cards that it counts" {
  layout = layout_of([:tally(:exactly, 1, :red), :one(0, false), :one(0, true)])
  expect explain(layout, CardSet.of([0, 1, 2])).join("\n") == """
    Paradox! A, B and C can't all be labeled consistently.

      A claims: Exactly one red card is true. (A, B and C are red.)
      B claims: My neighbor A is false.
      C claims: My neighbor A is true.

      Suppose A is true.
        A is true, so its claim holds. That makes B and C false.
        With A true, C's claim holds, yet C is false. Contradiction!
      Suppose instead that A is false.
        With A false, B's claim holds, so B is true.
        A is false, so its claim fails. With B true, that makes C true.
        With A false, C's claim fails, yet C is true. Contradiction!

    No labels can work until at least one of A, B and C shows its other side.
    """
}
