// A sitting at the table: it takes commands, and returns the lines to print.
import ./cards { CardSet }
import ./commands { Command }
import ./dealer { DealId, last_level }
import ./game { Game, Refusal, is_won }
import ./narration
import ./wording { letter, names }

pub type Session {
  id: DealId,
  game: Game,
  is_solved: Bool = false,
  checks: Int = 0,
  hints: Int = 0,
}
  // A deal only counts as solved while its table agrees with itself.
  claim if @is_solved { is_won(@game) }

const welcome = """
  SEE OTHER SIDE

  The cards lie in a ring, and make claims about one another. Only the upward
  faces count. Turn some cards over, then label every card true or false, so that
  each card labeled true tells the truth and each card labeled false lies.
  """

const help = """
  turn B        turn a card over, or back again, which returns the turn
  true A C      label cards true
  false B D     label cards false
  label TFFT    label every card at once, starting from A
  clear A       take labels off
  check         win if the table agrees with itself, or else see why it doesn't
  hint          give away one move
  show          show the table again
  reset         put the cards back as they were dealt
  new           deal again: "new 3" is level 3 of 5, and "new 3 42" its deal 42
  next          deal at the next level
  quit          stop playing

  A card that counts its own color counts itself too.
  """

fn lines_of(text: Str) -> List<Text> { text.lines().map(line => copy line) }

pub fn introduction() -> List<Text> { lines_of(welcome) }

pub fn Session.new(id: DealId) -> Session { Session { id, game: Game.new(dealer.deal(id)) } }

// Shows a fresh deal, and why it's a paradox.
pub fn Session.opening(self) -> List<Text> {
  @table_lines()
    + [""]
    + @verdict_lines()
    + ["", "Try: turn B, true A C, false D, check, hint, or help."]
}

// `fresh_number` is the deal to use if the command asks for a new one and doesn't say which.
pub fn Session.respond(edit self, command: Command, fresh_number: u32) -> List<Text> {
  match command {
    :turn(_) | :label(_, _) | :label_all(_) | :check | :hint | :reset if @is_solved => [
      "This deal is solved. {@what_next()}",
    ]
    :turn(chosen) => @play(game => game.turn(chosen))
    :label(chosen, label) => @play(game => game.label(chosen, label))
    :label_all(labels) => @label_all(labels)
    :reset => @play(game => { game = Game.new(game.deal) })
    :check => @check()
    :hint => [@hint()]
    :show => @table_lines()
    :new(level, number) =>
      @start(DealId { level: level else @id.level, number: number else fresh_number })
    :next => @start(DealId { level: min(@id.level + 1, last_level), number: fresh_number })
    :help => lines_of(help)
    :quit => ["Goodbye."]
  }
}

fn Session.start(edit self, id: DealId) -> List<Text> {
  self = Session.new(id)
  @opening()
}

fn Session.play(edit self, move: fn(edit Game) fails Refusal) -> List<Text> {
  require not @is_solved

  move(edit @game) catch refusal { return [@refusal_line(refusal)] }
  @table_lines()
}

fn Session.label_all(edit self, labels: [Bool]) -> List<Text> {
  require not @is_solved

  everyone = @game.layout().everyone()
  if labels.size != everyone.size() {
    return ["Give one T or F for each of the {everyone.size()} cards."]
  }

  trues = CardSet.of(everyone.seats().filter(seat => labels[seat]))
  @play(game => {
    game.label(everyone, false)
    game.label(trues, true)
  })
}

fn Session.check(edit self) -> List<Text> {
  claim @is_solved == is_won(@game)

  @checks += 1
  @is_solved = @game.verdict() is :won
  @verdict_lines()
}

fn Session.hint(edit self) -> Text {
  hint = @game.hint()
  if hint is not :check { @hints += 1 }
  match hint {
    :turn_back(seat) => "Hint: turn {letter(seat)} back."
    :turn(seat) => "Hint: turn {letter(seat)}."
    :label(seat, label) => "Hint: label {letter(seat)} {label}."
    :check => "There's nothing left to change. Type check."
  }
}

fn Session.score(self) -> Text {
  hints = if @hints == 0 { "no hints" } else { @hints.with_noun("hint", "hints") }
  "{@checks.with_noun("check", "checks")} and {hints}"
}

fn Session.verdict_lines(self) -> List<Text> {
  match @game.verdict() {
    :won => ["The table agrees with itself. You win, with {@score()}!", @what_next()]
    :paradox(circle) => narration.explain(@game.layout(), circle)
    :unlabeled(missing) => [
      "No paradox now! These faces can be labeled. Still to label: {names(missing)}.",
    ]
    :mislabeled(wrong) => ["No paradox now, but these labels don't work:"]
      + wrong.seats().map(seat => @mismatch_line(seat))
  }
}

fn Session.mismatch_line(self, seat: cards.Seat) -> Text {
  label = @game.labels.has(seat)
  "  {letter(seat)} is labeled {label}, but under your labels its claim is {not label}."
}

fn Session.refusal_line(self, refusal: Refusal) -> Text {
  match refusal {
    :not_on_table => "The cards on the table are {names(@game.layout().everyone())}."
    :too_many_turns => {
      limit = "Only {@game.deal.turn_limit.with_noun("card", "cards")} may be turned at a time."
      if @game.turned.is_empty() {
        limit
      } else {
        "{limit} Turned so far: {names(@game.turned)}. Turn a card again to put it back."
      }
    }
  }
}

fn Session.what_next(self) -> Text {
  if @id.level == last_level {
    "Type new for another deal."
  } else {
    "Type next for level {@id.level + 1}, or new for another like this."
  }
}

fn Session.table_lines(self) -> List<Text> {
  heading = "Level {@id.level}, deal {@id.number}. Cards turned: {@game.turned.size()} of {@game.deal.turn_limit}."
  [heading, ""] + wording.table_lines(@game)
}
