import ./cards { Seat, Sentence }
import ./samples { layout_of, ring_cards, ring_deal }

fn repair(turned: [Seat], trues: [Seat]) -> Repair {
  Repair { turned: CardSet.of(turned), labels: CardSet.of(trues) }
}

// Returns a ring in which two labelings work once B is turned.
fn loose_ring() -> Cards {
  var cards = ring_cards()
  cards[1].back = :both(2, 3, true)
  cards
}

test "the loose ring has three repairs of one turn, and none of fewer" {
  expect repairs(loose_ring()).filter(each => each.turned.size() <= 1)
    == [repair([1], [0, 3]), repair([0], [2, 3]), repair([1], [1, 2, 3])]
}

test "a fair deal is accepted" { expect ring_deal().repair == repair([1], [0, 3]) }

test "a deal is refused if its repair is too long, is wrong or leaves the table" {
  expect Deal.of(ring_cards(), 0, repair([1], [0, 3])) is none
  expect Deal.of(ring_cards(), 1, repair([1], [0])) is none
  expect Deal.of(ring_cards(), 2, repair([1, 5], [0, 3])) is none
  expect Deal.of(ring_cards(), 1, repair([1], [0, 3, 5])) is none
}

test "a deal is refused if either face of a card speaks of an empty seat" {
  // D isn't in the ring's circle, and each of these is true under the repair, as D's front is. So
  // nothing else is wrong with the deal.
  stray: Sentence =
    each(:one(4, false), :both(1, 4, false), :either(7, 0, true), :same(4, 1), :different(0, 7))
  var cards = ring_cards()
  if each(true, false) { cards[3].front = stray } else { cards[3].back = stray }
  expect Deal.of(cards, 1, repair([1], [0, 3])) is none
}

test "a deal is refused if other labels work on its repair's faces" {
  expect Deal.of(loose_ring(), 1, repair([1], [0, 3])) is none
  expect Deal.of(loose_ring(), 1, repair([0], [2, 3])) is not none
}

test "a deal is refused if it starts out consistent" {
  expect Deal.of(layout_of([:one(0, true)]).cards, 1, repair([], [0])) is none
}

test "whatever works on some layout is found, with no needless turn" (
  layout: Layout,
  labels: Labels,
) {
  everyone = layout.everyone()
  on_table = labels.within(everyone)
  if layout.all_agree(everyone, on_table) {
    expect repairs(layout.cards)
      .any(found => found.labels == on_table and found.turned.is_subset_of(layout.turned))
  }
}
