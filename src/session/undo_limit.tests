// An undo that would go over the turn limit, and the advice that it gets.
import random
import ../cards { CardSet }
import ../session { Sitting, command_in, nothing_to_undo, played }
import ../wording { letter, names }

test "an undo that would go over the turn limit is refused" {
  var sitting = played(1, 1, ["turn B", "turn A B", "suppose A false"])
  before = copy sitting
  (undo, advice) = each(("undo B", "undo A B"), ("undo B C", "undo A B C"))
  expect sitting.say(undo) == """
    That would leave 2 cards turned, and the limit is 1.
    To make room, take back more of the move. Type: {advice}
    """
  expect sitting.say("turn B")
    == "Only 1 card may be turned at a time. Turned so far: A. Turn a card again to put it back."
  expect sitting == before
  sitting.say_all(each("undo", "undo A B", "undo A;undo B").split(';').list())
  expect sitting.session.game == played(1, 1, ["turn B"]).session.game
}

test "a refused undo says what to type, and that takes the move back" {
  var sitting = played(1, 1, ["turn A", "turn A B"])
  expect sitting.say("undo A") == """
    That would leave 2 cards turned, and the limit is 1.
    To make room, take back more of the move. Type: undo A B
    """
  expect sitting.say("undo A B") == played(1, 1, []).say("turn A")
  expect sitting.say("undo") == played(1, 1, []).say("show")
  expect sitting.say("undo") == nothing_to_undo
}

test "a refused undo lists every card that the move left turned, even if fewer would do" {
  var sitting = played(5, 42, ["turn A B", "turn A C D"])
  expect sitting.say("undo A") == """
    That would leave 4 cards turned, and the limit is 3.
    To make room, take back more of the move. Type: undo A C D
    """
  expect sitting.say("undo C") == played(5, 42, []).say("turn B D")
  expect sitting.say("undo A") == played(5, 42, []).say("turn A B D")
  expect sitting.say("turn E").starts_with("Only 3 cards may be turned at a time. Turned so far")
  expect sitting.say("undo") == played(5, 42, []).say("turn A B")
}

test "a refused undo lists every named card, and no other that's already been taken back" {
  var sitting = played(3, 42, ["turn A B", "turn A B C D", "suppose A true"])
  expect sitting.say("undo e, b and a") == """
    That would leave 4 cards turned, and the limit is 2.
    To make room, take back more of the move. Type: undo A B C D E
    """
  _ = sitting.say("undo C")
  expect sitting.say("undo A B") == """
    That would leave 3 cards turned, and the limit is 2.
    To make room, take back more of the move. Type: undo A B D
    """
  expect sitting.say("undo A B D") == played(3, 42, []).say("turn A B")
  expect sitting.say("undo") == played(3, 42, []).say("show")
}

// Types this undo. If it's refused though it has something to take back, types what the reply says
// to, which has to give each named card back. Returns whether it came to that.
fn follows_advice(take sitting: Sitting, named: CardSet) -> Bool {
  game = copy sitting.session.game
  reply = sitting.say("undo {names(named)}")
  if reply.starts_with("Level ") or reply.starts_with("Nothing to undo") { return false }
  expect sitting.session.game == game

  expect sitting.say(command_in(reply)).starts_with("Level ")
  before = game.past.last() else panic("there was no move")
  now = sitting.session.game.position
  for seat in named.seats() {
    expect now.turned.has(seat) == before.turned.has(seat)
    expect now.labeled.has(seat) == before.labeled.has(seat)
    expect now.labels.has(seat) == before.labels.has(seat)
  }

  true
}

test "whatever was played, typing what a refused undo says gives the named cards back" {
  level = each(1..=5)
  var sitting = played(level, 42, []), rng = random.new(level), followed = 0
  seats = sitting.session.game.layout().everyone().seats()
  for _ in 0..100 {
    // An undo can only go over the limit after a turn that puts cards back and turns others.
    picked = CardSet.of(rng.sample(seats, sitting.session.game.deal.turn_limit))
    swapped = picked.toggling(sitting.session.game.position.turned)
    _ = sitting.say(match rng.below(4) {
      0 => "{rng.below(2) == 0} {names(picked)}"
      1 => "undo {letter(seats[rng.below(seats.size)])}"
      else => if swapped.is_empty() { "reset" } else { "turn {names(swapped)}" }
    })

    for bits in 1..(1 << seats.size) {
      if follows_advice(sitting, CardSet { bits: u8(bits) }) { followed += 1 }
    }
  }

  expect followed >= 100
}
