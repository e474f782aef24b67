// A sitting at the table: it takes commands, and returns the lines to print.
part session_spec, session_theorems

import ./cards { CardSet, Seat, max_cards }
import ./circle { Circle }
import ./commands { Command }
import ./dealer { DealId, last_level }
import ./game { Game, Refusal, can_undo, card_lies_as, is_won, lies_as, undone_to }
import ./narration
import ./paradox { is_paradox }
import ./position { Position }
import ./replies
import ./score { Score }
import ./supposition
import ./walk { Known }

pub type Session {
  pub readonly id: DealId,
  pub readonly game: Game,
  pub readonly circles: List<Circle> = [],  // the paradoxes shown in this deal, oldest first
  pub readonly is_solved: Bool = false,
  pub readonly score: Score = Score {},
}
  // A deal only counts as solved while its table agrees with itself.
  claim if @is_solved { is_won(@game) }
  // Every listed circle is a real contradiction among this deal's cards.
  claim every listed in @circles { listed.is_contradiction_in(@game.deal.cards) }

pub fn Session.new(id: DealId) -> Session {
  claim is_fresh(result, id) and result.game.deal == dealer.deal(id)

  Session.opened(id, Game.new(dealer.deal(id)))
}

// Returns a sitting at this game, with its opening's circle listed.
fn Session.opened(id: DealId, take game: Game) -> Session {
  var sitting = Session { id, game }
  sitting.judge()
  sitting
}

pub fn Session.opening(self) -> List<Text> { replies.opening(@id, @game) }

// `fresh_number` is the deal to use if the command asks for a new one and doesn't say which.
pub fn Session.respond(edit self, command: Command, fresh_number: u32) -> List<Text> {
  spec is_played = is_accepted(old self, command) and command is not :new(_, _) | :next

  // A command that's refused, or that only looks, changes nothing.
  claim if not is_accepted(old self, command) or only_looks(command) { self == old self }

  // `new` and `next` start afresh, with the dealer's cards.
  claim if deal_asked_for(old @id, command, fresh_number) is some(id) {
    is_fresh(self, id) and @game.deal == dealer.deal(id)
  }

  // Any other command stays in this deal, and does to each part of it what the spec says.
  claim if is_played { @id == old @id and cards_follow(old @game, command, @game) } by {
    // Taking the commands one at a time keeps this proof quick.
    cases command
  }

  claim if is_played { past_follows(old @game, command, @game) }
  claim if is_played { to_keep_follows(old @game, command, @game) }
  claim if is_played { circles_follow(old self, command, self) }
  claim if is_played { score_follows(old self, command, self) }

  // A check wins exactly when the table agrees with itself, and nothing else wins.
  claim if command is :check { @is_solved == is_won(old @game) }
  claim if @is_solved and not old @is_solved { command is :check }

  // An undo that names cards changes no other card.
  claim if command is :undo(some(named)) {
    every seat in 0..max_cards {
      named.has(seat) or card_lies_as(@game, old @game.position, seat)
    }
  }

  // The reply is about the table as it now lies.
  claim if is_played and shows_table(command) { result == replies.shown_table(@id, @game) }
  claim if is_played and command is :check { result == replies.verdict(@id, @game, @score) }
  claim if is_played and command is :suppose(given) {
    result == narration.tell_supposition(@game.layout(), supposition.follow(@game.layout(), given))
  }

  if @is_solved and needs_unsolved_deal(command) { return replies.already_solved(@id) }

  match command {
    :turn(chosen) => @play(game => game.turn(chosen))
    :label(chosen, label) => @play(game => game.label(chosen, label))
    :label_all(labels) => @play(game => game.label_all(labels))
    :keep => @play(game => game.keep())
    :reset => @play(game => game.reset())
    :undo(named) => @play(game => game.undo(named))
    :suppose(given) => @suppose(given)
    :check => @check()
    :circles => replies.circles(@game, @circles)
    :hint => @hint()
    :show => replies.shown_table(@id, @game)
    :new(level, number) =>
      @start(DealId { level: level else @id.level, number: number else fresh_number })
    :next => @start(DealId { level: min(@id.level + 1, last_level), number: fresh_number })
    :help => replies.help()
    :quit => replies.goodbye()
  }
}

table needs_unsolved_deal(command: Command) -> Bool {
  :turn(_) or :label(_, _) or :label_all(_) or :keep or :reset => true
  :undo(_) or :suppose(_) or :check or :hint                   => true
  :circles or :show or :new(_, _) or :next or :help or :quit   => false
}

fn Session.start(edit self, id: DealId) -> List<Text> {
  self = Session.new(id)
  @opening()
}

fn Session.play(edit self, move: fn(edit Game) fails Refusal) -> List<Text> {
  require not @is_solved

  move(edit @game) catch refusal { return replies.refusal(@game, refusal) }
  replies.shown_table(@id, @game)
}

fn Session.suppose(edit self, given: Known) -> List<Text> {
  supposed = @game.suppose(given) catch refusal { return replies.refusal(@game, refusal) }
  @score.suppositions += 1
  narration.tell_supposition(@game.layout(), supposed)
}

fn Session.check(edit self) -> List<Text> {
  claim @is_solved == is_won(@game)

  @score.checks += 1
  @judge()
  replies.verdict(@id, @game, @score)
}

// Records the verdict that the opening or a check is about to show.
fn Session.judge(edit self) {
  verdict = @game.verdict()
  @is_solved = verdict is :won
  if verdict is :paradox(cited) { @circles.push_unique(Circle.of(@game.layout(), cited)) }
}

fn Session.hint(edit self) -> List<Text> {
  hint = @game.hint()
  if hint is not :check { @score.hints += 1 }
  replies.hint(@game, hint)
}
