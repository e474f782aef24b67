// The lines that answer each command. Walks and suppositions are told in narration.stet.
import ./cards { Seat }
import ./circle { Circle }
import ./dealer { DealId, last_level }
import ./game { Game, Hint, Refusal }
import ./narration
import ./score { Score }
import ./wording { letter, names }

const welcome_text = """
  SEE OTHER SIDE

  The cards lie in a ring, and make claims about one another. Only the upward
  faces count. Turn some cards over, then label every card true or false, so that
  each card labeled true tells the truth and each card labeled false lies.
  """

const help_text = """
  turn B          turn a card over, or back again, which returns the turn
  true A C        label cards true
  false B D       label cards false
  label TFFT      label every card at once, starting from A
  clear A         take labels off
  suppose A true  see what follows from labels, such as "A C true B false"
  keep            put the latest supposition's labels on their cards
  check           win if the table agrees with itself, or else see why it doesn't
  circles         list the paradoxes that you've met, and which still stand
  hint            give away one move, with its reason if it's a label
  show            show the table again
  undo            take back the latest move, or with "undo B", B's part of it
  reset           put the cards back as they were dealt
  new             deal again: "new 3" is level 3 of 5, and "new 3 42" its deal 42
  next            deal at the next level
  quit            stop playing

  A card that counts its own color counts itself too.
  """

fn lines_of(text: Str) -> List<Text> { text.lines().map(line => copy line) }

pub fn introduction() -> List<Text> { lines_of(welcome_text) }
pub fn help() -> List<Text> { lines_of(help_text) }
pub fn goodbye() -> List<Text> { ["Goodbye."] }

// Shows a fresh deal, and why it's a paradox.
pub fn opening(id: DealId, game: Game) -> List<Text> {
  shown_table(id, game)
    + [""]
    + verdict(id, game, Score {})
    + ["", "Try: turn B, suppose A true, true A C, false D, check, hint, or help."]
}

pub fn shown_table(id: DealId, game: Game) -> List<Text> {
  turns = "Cards turned: {game.position.turned.size()} of {game.deal.turn_limit}."
  ["Level {id.level}, deal {id.number}. {turns}", ""] + wording.table_lines(game)
}

pub fn verdict(id: DealId, game: Game, score: Score) -> List<Text> {
  match game.verdict() {
    :won => ["The table agrees with itself.", "You win, with {score_words(score)}!", what_next(id)]
    :paradox(circle) => narration.explain(game.layout(), circle)
    :unlabeled(missing) => [
      "No paradox now! These faces can be labeled. Still to label: {names(missing)}.",
    ]
    :mislabeled(wrong) => ["No paradox now, but these labels don't work:"]
      + wrong.seats().map(seat => mismatch_line(game, seat))
  }
}

fn score_words(score: Score) -> Text {
  hints = if score.hints == 0 { "no hints" } else { score.hints.with_noun("hint", "hints") }
  checks = score.checks.with_noun("check", "checks")
  if score.suppositions == 0 { return "{checks} and {hints}" }
  "{checks}, {score.suppositions.with_noun("supposition", "suppositions")} and {hints}"
}

fn mismatch_line(game: Game, seat: Seat) -> Text {
  label = game.position.labels.has(seat)
  "  {letter(seat)} is labeled {label}, but under your labels its claim is {not label}."
}

pub fn already_solved(id: DealId) -> List<Text> { ["This deal is solved. {what_next(id)}"] }

fn what_next(id: DealId) -> Text {
  if id.level == last_level {
    "Type new for another deal."
  } else {
    "Type next for level {id.level + 1}, or new for another like this."
  }
}

pub fn hint(game: Game, move: Hint) -> List<Text> {
  proved require move == game.hint()

  match move {
    :turn_back(seat) => ["Hint: {letter(seat)} has to go back. Type: turn {letter(seat)}"]
    :turn(seat) => ["Hint: {letter(seat)} has to be turned. Type: turn {letter(seat)}"]
    :label(seat, label) => narration.reason(game.layout(), game.labels_before(seat), seat, label)
      + ["Hint: {letter(seat)} is {label}. Type: {label} {letter(seat)}"]
    :check => ["There's nothing left to change. Type check."]
  }
}

pub fn circles(game: Game, shown: [Circle]) -> List<Text> {
  shown.map(listed => circle_line(game, listed))
}

fn circle_line(game: Game, listed: Circle) -> Text {
  faces = if listed.turned.is_empty() { "as dealt" } else { "with {names(listed.turned)} turned" }
  state = if listed.is_standing(game.layout()) { "standing" } else { "broken" }
  "{names(listed.cited)}, {faces}: {state}."
}

pub fn refusal(game: Game, reason: Refusal) -> List<Text> {
  match reason {
    :not_on_table => ["The cards on the table are {names(game.layout().everyone())}."]
    :wrong_label_count => ["Give one T or F for each of the {game.deal.cards.size} cards."]
    :nothing_to_keep => ["Nothing to keep. Try: suppose A true"]
    :nothing_to_undo => ["Nothing to undo."]
    :not_in_move(named) => ["Nothing to undo for {names(named)} in the latest move."]
    :no_room_to_undo(turn_count, advised) => [
      "That would leave {turn_count} cards turned, and the limit is {game.deal.turn_limit}.",
      "To make room, take back more of the move. Type: undo {wording.letters(advised)}",
    ]
    :too_many_turns => {
      limit = "Only {game.deal.turn_limit.with_noun("card", "cards")} may be turned at a time."
      if game.position.turned.is_empty() {
        [limit]
      } else {
        ["{limit} Turned so far: {names(game.position.turned)}. Turn a card again to put it back."]
      }
    }
  }
}
