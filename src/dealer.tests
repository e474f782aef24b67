// Returns every layout that the player can reach.
fn layouts(made: Deal) -> List<Layout> {
  List
    .filled_by(1 << made.cards.size, bits => CardSet { bits: u8(bits) })
    .filter(turned => turned.size() <= made.turn_limit)
    .map(turned => Layout { cards: made.cards, turned })
}

test "a deal has one solution, which takes every turn" (id: DealId) {
  set_time_limit(120s)
  made = deal(id)
  var solutions = List<deal.Repair>()
  for layout in layouts(made) {
    for bits in 0..(1 << made.cards.size) {
      labels = CardSet { bits: u8(bits) }
      if layout.all_agree(layout.everyone(), labels) {
        solutions.push(deal.Repair { turned: layout.turned, labels })
      }
    }
  }

  expect solutions == [made.repair]
  expect made.repair.turned.size() == made.turn_limit
}

test "every paradox that the player can reach has two to five cards" (id: DealId) {
  set_time_limit(120s)
  for layout in layouts(deal(id)) {
    if paradox.smallest_circle(layout) is some(circle) { expect 2 <= circle.size() <= 5 }
  }
}

test "a card's faces differ, and speak only of cards on the table" (id: DealId) {
  set_time_limit(120s)
  made = deal(id)
  for card in made.cards {
    expect card.front != card.back
    subjects = card.front.subjects(made.cards).union(card.back.subjects(made.cards))
    expect subjects.without(CardSet.first(made.cards.size)).is_empty()
  }
}

test "the levels grow" {
  deals = List.filled_by(5, index => deal(DealId { level: index + 1, number: 1 }))
  expect deals.map(made => (made.cards.size, Int(made.turn_limit)))
    == [(4, 1), (5, 1), (6, 2), (7, 2), (8, 3)]
}

test "a number always gives the same deal, and the next number another" {
  id = DealId { level: 2, number: 7 }
  expect deal(id).cards == deal(id).cards
  expect deal(id).cards != deal(DealId { ..id, number: 8 }).cards
}
