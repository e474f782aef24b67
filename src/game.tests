import ./dealer { DealId }
import ./samples { ring_deal }

fn set(seats: [Seat]) -> CardSet { CardSet.of(seats) }

test "a game goes from paradox to a win" {
  var game = Game.new(ring_deal())
  expect game.verdict() == :paradox(set([0, 1, 2]))
  game.turn(set([1]))
  game.label(set([0, 3]), true)
  expect game.verdict() == :unlabeled(set([1, 2]))
  game.label(set([1, 2]), true)
  expect game.verdict() == :mislabeled(set([0, 2, 3]))
  game.label(set([1, 2]), false)
  expect game.verdict() == :won
}

test "a card with no label doesn't pass for false" {
  var game = Game.new(ring_deal())
  game.turn(set([1]))
  game.label(set([0, 1, 3]), true)
  game.label(set([2]), false)
  game.label(set([1]), none)
  expect game.verdict() == :unlabeled(set([1]))
}

test "turning a card back gives back its turn" {
  var game = Game.new(ring_deal())
  game.turn(set([3]))
  expect game.turn(set([1])) fails :too_many_turns
  expect game.position.turned == set([3])
  game.turn(set([1, 3]))
  expect game.position.turned == set([1])
}

test "a move that names a missing card changes nothing" {
  var game = Game.new(ring_deal())
  expect game.turn(set([4])) fails :not_on_table
  expect game.label(set([0, 7]), true) fails :not_on_table
  expect game == Game.new(ring_deal())
}

type Move = turn(Seat) | label(Seat, Bool?)

test "following the hints wins, whatever was played before" (id: DealId, moves: List<Move>) {
  set_time_limit(120s)
  var game = Game.new(dealer.deal(id))
  for move in moves {
    match move {
      :turn(seat) => game.turn(set([seat])) catch _ {}
      :label(seat, label) => game.label(set([seat]), label) catch _ {}
    }
  }

  for _ in 0..(2 * game.deal.turn_limit + game.deal.cards.size) {
    match game.hint() {
      :turn_back(seat) | :turn(seat) => game.turn(set([seat]))
      :label(seat, label) => game.label(set([seat]), label)
      :check => break
    }
  }

  expect game.hint() == :check and game.verdict() == :won
}
