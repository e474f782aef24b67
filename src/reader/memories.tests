// Remembers the screens that moves have left, to work out what each undo and keep should do.
import ./phrases { letter, listed }
import ./screens { Screen, read_screen }
import ./terminals { Terminal }

// The screen before a move, and the cards whose part in it hasn't been taken back.
data Move { before: Screen, cards: List<Int> }

// What the player sees and remembers of a deal.
pub data Memory { screen: Screen, turn_limit: Int, moves: List<Move> = [], can_keep: Bool = false }

// Types any command but an undo, and remembers what it did.
pub fn Memory.try_playing(edit self, edit terminal: Terminal, line: Str) {
  reply = terminal.type_in(line)
  shows_table = reply[0].starts_with("Level ")
  if line == "keep" { expect shows_table == @can_keep }
  if line.starts_with("suppose") { @can_keep = reply.last() != "These faces don't allow that." }

  if not shows_table { return }
  if line.starts_with("turn") or line == "reset" { @can_keep = false }
  before = replace(edit @screen, read_screen(reply))
  cards = before.changed(@screen)
  if not cards.is_empty() { @moves.push(Move { before, cards }) }
}

// Types an undo of these cards, or a plain one if there are none, and checks the reply.
pub fn Memory.try_undoing(edit self, edit terminal: Terminal, named: [Int]) {
  reply = terminal.type_in("undo {named.map(letter).join(" ")}")
  latest = @moves.last() else {
    expect reply == ["Nothing to undo."]
    return
  }

  undone = latest.cards.filter(card => named.is_empty() or named.has(card))
  if undone.is_empty() {
    expect reply == ["Nothing to undo for {listed(named.sorted())} in the latest move."]
    return
  }

  var screen = copy @screen
  for card in undone {
    screen.labels[card] = latest.before.labels[card]
    screen.upward[card] = latest.before.upward[card]
    screen.hidden[card] = latest.before.hidden[card]
    screen.turned[card] = latest.before.turned[card]
  }

  turn_count = screen.turned.count(is_turned => is_turned)
  if turn_count > @turn_limit {
    advised = screen.everyone().filter(card => {
      named.has(card) or (@screen.turned[card] and not latest.before.turned[card])
    })

    expect reply == [
      "That would leave {turn_count} cards turned, and the limit is {@turn_limit}.",
      "To make room, take back more of the move. Type: undo {advised.map(letter).join(" ")}",
    ]
    expect read_screen(terminal.type_in("show")) == @screen
    return
  }

  expect read_screen(reply) == screen
  if screen.turned != @screen.turned { @can_keep = false }
  @screen = screen
  left = Move { ..latest, cards: latest.cards.filter(card => not undone.has(card)) }
  _ = @moves.pop()
  if not left.cards.is_empty() { @moves.push(left) }
}
