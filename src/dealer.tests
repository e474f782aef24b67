// Returns every layout that the player can reach.
fn layouts(made: Deal) -> List<Layout> {
  List
    .filled_by(1 << made.cards.size, bits => CardSet { bits: u8(bits) })
    .filter(turned => turned.size() <= made.turn_limit)
    .map(turned => Layout { cards: made.cards, turned })
}

test "a deal has one solution, which takes every turn" (id: DealId) {
  set_time_limit(120s)
  made = deal(id)
  var solutions = List<deal.Repair>()
  for layout in layouts(made) {
    for bits in 0..(1 << made.cards.size) {
      labels = CardSet { bits: u8(bits) }
      if layout.all_agree(layout.everyone(), labels) {
        solutions.push(deal.Repair { turned: layout.turned, labels })
      }
    }
  }

  expect solutions == [made.repair]
  expect made.repair.turned.size() == made.turn_limit
}

test "every paradox that the player can reach has two to five cards" (id: DealId) {
  set_time_limit(120s)
  for layout in layouts(deal(id)) {
    if paradox.smallest_circle(layout) is some(circle) { expect 2 <= circle.size() <= 5 }
  }
}

test "a deal opens with a circle of two to four cards" (id: DealId) {
  set_time_limit(120s)
  circle = paradox.smallest_circle(Layout { cards: deal(id).cards }) else panic("no paradox")
  expect 2 <= circle.size() <= 4
}

test "a card's faces differ, and speak only of cards on the table" (id: DealId) {
  set_time_limit(120s)
  made = deal(id)
  for card in made.cards {
    expect card.front != card.back
    subjects = card.front.subjects(made.cards).union(card.back.subjects(made.cards))
    expect subjects.is_on_table(made.cards)
  }
}

test "the levels grow" {
  deals = List.filled_by(5, index => deal(DealId { level: index + 1, number: 1 }))
  expect deals.map(made => (made.cards.size, Int(made.turn_limit)))
    == [(4, 1), (5, 1), (6, 2), (7, 2), (8, 3)]
}

test "a number always gives the same deal, and the next number another" {
  id = DealId { level: 2, number: 7 }
  expect deal(id).cards == deal(id).cards
  expect deal(id).cards != deal(DealId { ..id, number: 8 }).cards
}

// Players pass deals on by number, so a change that fails this has renumbered them. The searches in
// paradox.stet and walk.stet have a say in which cards are dealt. test/deals.sh pins many more.
test "deal 42 of each level is what it has always been" {
  expect deal(DealId { level: 1, number: 42 }).cards == [
    Card { color: :red, front: :one(2, true), back: :one(3, false) },
    Card { color: :red, front: :both(0, 3, false), back: :both(0, 2, false) },
    Card { color: :blue, front: :one(0, false), back: :one(3, true) },
    Card { color: :blue, front: :tally(:exactly, 1, :red), back: :one(0, false) },
  ]

  expect deal(DealId { level: 2, number: 42 }).cards == [
    Card { color: :red, front: :both(2, 3, true), back: :either(2, 4, false) },
    Card { color: :blue, front: :one(0, true), back: :one(3, false) },
    Card { color: :red, front: :one(0, false), back: :same(3, 4) },
    Card { color: :blue, front: :different(2, 4), back: :either(1, 2, false) },
    Card { color: :red, front: :either(0, 3, true), back: :one(3, true) },
  ]

  expect deal(DealId { level: 3, number: 42 }).cards == [
    Card { color: :red, front: :tally(:exactly, 1, :red), back: :one(2, false) },
    Card { color: :blue, front: :one(2, true), back: :different(2, 3) },
    Card { color: :red, front: :tally(:at_most, 1, :blue), back: :one(1, false) },
    Card { color: :blue, front: :tally(:exactly, 1, :blue), back: :tally(:exactly, 1, :red) },
    Card { color: :red, front: :tally(:at_most, 2, :blue), back: :one(5, false) },
    Card { color: :blue, front: :one(4, true), back: :one(1, true) },
  ]

  expect deal(DealId { level: 4, number: 42 }).cards == [
    Card { color: :red, front: :different(1, 6), back: :same(3, 4) },
    Card { color: :red, front: :one(2, true), back: :tally(:at_most, 1, :blue) },
    Card { color: :red, front: :one(1, false), back: :tally(:at_most, 1, :blue) },
    Card { color: :blue, front: :one(4, true), back: :tally(:exactly, 2, :blue) },
    Card { color: :blue, front: :one(3, false), back: :tally(:exactly, 3, :red) },
    Card { color: :blue, front: :tally(:at_least, 2, :red), back: :different(0, 4) },
    Card { color: :red, front: :one(5, false), back: :tally(:exactly, 1, :blue) },
  ]

  expect deal(DealId { level: 5, number: 42 }).cards == [
    Card { color: :blue, front: :one(7, true), back: :one(1, false) },
    Card { color: :blue, front: :one(4, false), back: :one(0, true) },
    Card { color: :red, front: :both(1, 5, false), back: :both(1, 3, false) },
    Card { color: :red, front: :both(0, 7, false), back: :one(6, false) },
    Card { color: :blue, front: :one(7, true), back: :one(2, false) },
    Card { color: :blue, front: :one(4, false), back: :one(4, true) },
    Card { color: :red, front: :same(1, 5), back: :one(7, true) },
    Card { color: :red, front: :one(0, false), back: :either(0, 4, false) },
  ]
}
