// A sitting at the table: it takes commands, and returns the lines to print.
part session_spec, session_theorems

import ./cards { CardSet, Seat, max_cards }
import ./circle { Circle }
import ./commands { Command }
import ./dealer { DealId, last_level }
import ./game { Game, Refusal, can_undo, card_lies_as, is_won, lies_as, undone_to }
import ./narration
import ./paradox { is_paradox }
import ./replies
import ./score { Score }
import ./supposition
import ./walk { Known }

pub type Session {
  id: DealId,
  game: Game,
  circles: List<Circle> = [],  // the paradoxes shown in this deal, oldest first
  is_solved: Bool = false,
  score: Score = Score {},
}
  // A deal only counts as solved while its table agrees with itself.
  claim if @is_solved { is_won(@game) }
  // Every listed circle is a real contradiction among this deal's cards.
  claim every listed in @circles { listed.is_contradiction_in(@game.deal.cards) }

pub fn Session.new(id: DealId) -> Session {
  claim is_fresh(result, id) and result.game.deal == dealer.deal(id)

  var sitting = Session { id, game: Game.new(dealer.deal(id)) }
  sitting.judge()
  sitting
}

pub fn Session.opening(self) -> List<Text> { replies.opening(@id, @game) }

// `fresh_number` is the deal to use if the command asks for a new one and doesn't say which.
pub fn Session.respond(edit self, command: Command, fresh_number: u32) -> List<Text> {
  // A move or an undo that's refused changes nothing, and any other does just what it says.
  claim if (is_move(command) or command is :undo(_)) and not is_allowed(old self, command) {
    self == old self
  }

  claim if is_allowed(old self, command) {
    self == Session { ..old self, game: @game } and is_after(old @game, command, @game)
  } by {
    // Taking the commands one at a time keeps this proof quick.
    cases command
  }

  // A move is remembered exactly when it changes a card.
  claim if is_move(command) {
    before = old @game.position()
    @game.past
      == if @game.position() == before { old @game.past } else { old @game.past + [before] }
  }

  // An undo forgets the latest move once nothing is left of it, and no other.
  claim if command is :undo(_) and (old @game.past).last() is some(before) {
    old @game.past == if @game.position() == before { @game.past + [before] } else { @game.past }
  }

  // An undo that names cards changes no other card.
  claim if command is :undo(some(named)) {
    every seat in 0..max_cards {
      named.has(seat) or card_lies_as(@game, old @game.position(), seat)
    }
  }

  // A check wins exactly when the table agrees with itself, and nothing else wins.
  claim if command is :check { @is_solved == is_won(old @game) }
  claim if @is_solved and not old @is_solved { command is :check }

  // The reply is about the table as it now lies.
  claim if is_allowed(old self, command) or command is :show {
    result == replies.shown_table(@id, @game)
  }

  claim if command is :check and not old @is_solved {
    result == replies.verdict(@id, @game, @score)
  }

  // Looking at the table, or asking about it, leaves it as it is.
  claim if command is :check | :hint { @id == old @id and @game == old @game }
  claim if command is :circles | :show | :help | :quit { self == old self }

  // A supposition that's accepted is counted, and changes only what there is to keep.
  claim if command is :suppose(given) {
    if old @is_solved or not are_on_table(old @game, given.cards()) {
      self == old self
    } else {
      supposed = supposition.follow(old @game.layout(), given)
      self == Session { ..old self, game: @game, score: @score }
        and @score == Score { ..old @score, suppositions: @score.suppositions }
        and @score.suppositions == old @score.suppositions + 1
        and is_after(old @game, command, @game)
        and @game.past == old @game.past
        and @game.to_keep == (if supposed.clash is none { supposed.known } else { none })
        and result == narration.tell_supposition(@game.layout(), supposed)
    }
  }

  // Within a deal, only a check's paradox joins the circles: at the end, and only if it's new.
  claim if command is not :new(_, _) | :next {
    if command is :check and @game.verdict() is :paradox(cited) {
      shown = Circle.of(@game.layout(), cited)
      @circles == if (old @circles).has(shown) { old @circles } else { old @circles + [shown] }
    } else {
      @circles == old @circles
    }
  }

  // An accepted turn or reset leaves nothing to keep, and so does an undo that turns a card.
  // Otherwise only a supposition or a new deal changes what there is.
  claim if command is not :suppose(_) | :new(_, _) | :next {
    is_dropped = (command is :turn(_) | :reset and is_allowed(old self, command))
      or (command is :undo(_) and @game.turned != old @game.turned)
    @game.to_keep == if is_dropped { none } else { old @game.to_keep }
  }

  // Only a new deal replaces a solved table.
  claim if old @is_solved and command is not :new(_, _) | :next { self == old self }
  claim if command is :new(level, number) {
    is_fresh(self, DealId { level: level else old @id.level, number: number else fresh_number })
  }

  claim if command is :new(_, _) | :next { @game.deal == dealer.deal(@id) }
  claim if command is :next {
    is_fresh(self, DealId { level: min(old @id.level + 1, last_level), number: fresh_number })
  }

  match command {
    :turn(_)
        | :label(_, _)
        | :label_all(_)
        | :suppose(_)
        | :keep
        | :check
        | :hint
        | :undo(_)
        | :reset if @is_solved => replies.already_solved(@id)
    :turn(chosen) => @play(game => game.turn(chosen))
    :label(chosen, label) => @play(game => game.label(chosen, label))
    :label_all(labels) => @play(game => game.label_all(labels))
    :keep => @play(game => game.keep())
    :reset => @play(game => game.reset())
    :undo(named) => @play(game => game.undo(named))
    :suppose(given) => @suppose(given)
    :check => @check()
    :circles => replies.circles(@game, @circles)
    :hint => @hint()
    :show => replies.shown_table(@id, @game)
    :new(level, number) =>
      @start(DealId { level: level else @id.level, number: number else fresh_number })
    :next => @start(DealId { level: min(@id.level + 1, last_level), number: fresh_number })
    :help => replies.help()
    :quit => replies.goodbye()
  }
}

fn Session.start(edit self, id: DealId) -> List<Text> {
  self = Session.new(id)
  @opening()
}

fn Session.play(edit self, move: fn(edit Game) fails Refusal) -> List<Text> {
  require not @is_solved

  move(edit @game) catch refusal { return replies.refusal(@game, refusal) }
  replies.shown_table(@id, @game)
}

fn Session.suppose(edit self, given: Known) -> List<Text> {
  supposed = @game.suppose(given) catch refusal { return replies.refusal(@game, refusal) }
  @score.suppositions += 1
  narration.tell_supposition(@game.layout(), supposed)
}

fn Session.check(edit self) -> List<Text> {
  claim @is_solved == is_won(@game)

  @score.checks += 1
  @judge()
  replies.verdict(@id, @game, @score)
}

// Records the verdict that the opening or a check is about to show.
fn Session.judge(edit self) {
  verdict = @game.verdict()
  @is_solved = verdict is :won
  if verdict is :paradox(cited) { @circles.push_unique(Circle.of(@game.layout(), cited)) }
}

fn Session.hint(edit self) -> List<Text> {
  hint = @game.hint()
  if hint is not :check { @score.hints += 1 }
  replies.hint(@game, hint)
}
