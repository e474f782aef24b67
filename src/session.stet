// A sitting at the table: it takes commands, and returns the lines to print.
import ./cards { CardSet, Seat, max_cards }
import ./circle { Circle }
import ./commands { Command }
import ./dealer { DealId, last_level }
import ./game { Game, Refusal, can_undo, card_lies_as, is_won, lies_as, undone_to }
import ./narration
import ./paradox { is_paradox }
import ./replies
import ./score { Score }
import ./supposition
import ./walk { Known }

pub type Session {
  id: DealId,
  game: Game,
  circles: List<Circle> = [],  // the paradoxes shown in this deal, oldest first
  is_solved: Bool = false,
  score: Score = Score {},
}
  // A deal only counts as solved while its table agrees with itself.
  claim if @is_solved { is_won(@game) }
  // Every listed circle is a real contradiction among this deal's cards.
  claim every listed in @circles { listed.is_contradiction_in(@game.deal.cards) }

pub fn Session.new(id: DealId) -> Session {
  claim is_fresh(result, id) and result.game.deal == dealer.deal(id)

  var sitting = Session { id, game: Game.new(dealer.deal(id)) }
  sitting.judge()
  sitting
}

pub fn Session.opening(self) -> List<Text> { replies.opening(@id, @game) }

// `fresh_number` is the deal to use if the command asks for a new one and doesn't say which.
pub fn Session.respond(edit self, command: Command, fresh_number: u32) -> List<Text> {
  // A move or an undo that's refused changes nothing, and any other does just what it says.
  claim if (is_move(command) or command is :undo(_)) and not is_allowed(old self, command) {
    self == old self
  }

  claim if is_allowed(old self, command) {
    self == Session { ..old self, game: @game } and is_after(old @game, command, @game)
  } by {
    // Taking the commands one at a time keeps this proof quick.
    cases command
  }

  // A move is remembered exactly when it changes a card.
  claim if is_move(command) {
    before = old @game.position()
    @game.past
      == if @game.position() == before { old @game.past } else { old @game.past + [before] }
  }

  // An undo forgets the latest move once nothing is left of it, and no other.
  claim if command is :undo(_) and (old @game.past).last() is some(before) {
    old @game.past == if @game.position() == before { @game.past + [before] } else { @game.past }
  }

  // An undo that names cards changes no other card.
  claim if command is :undo(some(named)) {
    every seat in 0..max_cards {
      named.has(seat) or card_lies_as(@game, old @game.position(), seat)
    }
  }

  // A check wins exactly when the table agrees with itself, and nothing else wins.
  claim if command is :check { @is_solved == is_won(old @game) }
  claim if @is_solved and not old @is_solved { command is :check }

  // The reply is about the table as it now lies.
  claim if is_allowed(old self, command) or command is :show {
    result == replies.shown_table(@id, @game)
  }

  claim if command is :check and not old @is_solved {
    result == replies.verdict(@id, @game, @score)
  }

  // Looking at the table, or asking about it, leaves it as it is.
  claim if command is :check | :hint { @id == old @id and @game == old @game }
  claim if command is :circles | :show | :help | :quit { self == old self }

  // A supposition that's accepted is counted, and changes only what there is to keep.
  claim if command is :suppose(given) {
    if old @is_solved or not are_on_table(old @game, given.cards()) {
      self == old self
    } else {
      supposed = supposition.follow(old @game.layout(), given)
      self == Session { ..old self, game: @game, score: @score }
        and @score == Score { ..old @score, suppositions: @score.suppositions }
        and @score.suppositions == old @score.suppositions + 1
        and is_after(old @game, command, @game)
        and @game.past == old @game.past
        and @game.to_keep == (if supposed.clash is none { supposed.known } else { none })
        and result == narration.tell_supposition(@game.layout(), supposed)
    }
  }

  // Within a deal, only a check's paradox joins the circles: at the end, and only if it's new.
  claim if command is not :new(_, _) | :next {
    if command is :check and @game.verdict() is :paradox(cited) {
      shown = Circle.of(@game.layout(), cited)
      @circles == if (old @circles).has(shown) { old @circles } else { old @circles + [shown] }
    } else {
      @circles == old @circles
    }
  }

  // An accepted turn or reset leaves nothing to keep, and so does an undo that turns a card.
  // Otherwise only a supposition or a new deal changes what there is.
  claim if command is not :suppose(_) | :new(_, _) | :next {
    is_dropped = (command is :turn(_) | :reset and is_allowed(old self, command))
      or (command is :undo(_) and @game.turned != old @game.turned)
    @game.to_keep == if is_dropped { none } else { old @game.to_keep }
  }

  // Only a new deal replaces a solved table.
  claim if old @is_solved and command is not :new(_, _) | :next { self == old self }
  claim if command is :new(level, number) {
    is_fresh(self, DealId { level: level else old @id.level, number: number else fresh_number })
  }

  claim if command is :new(_, _) | :next { @game.deal == dealer.deal(@id) }
  claim if command is :next {
    is_fresh(self, DealId { level: min(old @id.level + 1, last_level), number: fresh_number })
  }

  match command {
    :turn(_)
        | :label(_, _)
        | :label_all(_)
        | :suppose(_)
        | :keep
        | :check
        | :hint
        | :undo(_)
        | :reset if @is_solved => replies.already_solved(@id)
    :turn(chosen) => @play(game => game.turn(chosen))
    :label(chosen, label) => @play(game => game.label(chosen, label))
    :label_all(labels) => @play(game => game.label_all(labels))
    :keep => @play(game => game.keep())
    :reset => @play(game => game.reset())
    :undo(named) => @play(game => game.undo(named))
    :suppose(given) => @suppose(given)
    :check => @check()
    :circles => replies.circles(@game, @circles)
    :hint => @hint()
    :show => replies.shown_table(@id, @game)
    :new(level, number) =>
      @start(DealId { level: level else @id.level, number: number else fresh_number })
    :next => @start(DealId { level: min(@id.level + 1, last_level), number: fresh_number })
    :help => replies.help()
    :quit => replies.goodbye()
  }
}

fn Session.start(edit self, id: DealId) -> List<Text> {
  self = Session.new(id)
  @opening()
}

fn Session.play(edit self, move: fn(edit Game) fails Refusal) -> List<Text> {
  require not @is_solved

  move(edit @game) catch refusal { return replies.refusal(@game, refusal) }
  replies.shown_table(@id, @game)
}

fn Session.suppose(edit self, given: Known) -> List<Text> {
  supposed = @game.suppose(given) catch refusal { return replies.refusal(@game, refusal) }
  @score.suppositions += 1
  narration.tell_supposition(@game.layout(), supposed)
}

fn Session.check(edit self) -> List<Text> {
  claim @is_solved == is_won(@game)

  @score.checks += 1
  @judge()
  replies.verdict(@id, @game, @score)
}

// Records the verdict that the opening or a check is about to show.
fn Session.judge(edit self) {
  verdict = @game.verdict()
  @is_solved = verdict is :won
  if verdict is :paradox(cited) { @circles.push_unique(Circle.of(@game.layout(), cited)) }
}

fn Session.hint(edit self) -> List<Text> {
  hint = @game.hint()
  if hint is not :check { @score.hints += 1 }
  replies.hint(@game, hint)
}

// There are no dead ends: whatever has been played, three commands win. This is here to be proved,
// and the game doesn't call it.
pub fn can_still_be_won(take sitting: Session) -> Bool {
  claim result

  if sitting.is_solved { return true }
  repair = sitting.game.deal.repair
  labels = List.filled_by(sitting.game.deal.cards.size, seat => repair.labels.has(seat))
  _ = sitting.respond(:turn(sitting.game.turned.toggling(repair.turned)), 0)
  proof cards.same_cards_are_equal(sitting.game.turned, repair.turned)
  _ = sitting.respond(:label_all(labels), 0)
  proof cards.same_cards_are_equal(sitting.game.turned, repair.turned)
  proof game.repair_wins(sitting.game)
  _ = sitting.respond(:check, 0)
  sitting.is_solved
}

// After "Every card agrees", keep and check win. This too is only here to be proved.
pub fn agreement_wins(take sitting: Session, given: Known) -> Bool {
  proved require not sitting.is_solved
  proved require given.cards().without(sitting.game.layout().everyone()).is_empty()
  claim result

  layout = sitting.game.layout()
  supposed = supposition.follow(layout, given)
  if supposed.clash is not none or not supposed.open_cards(layout).is_empty() { return true }
  _ = sitting.respond(:suppose(given), 0)
  spec before = sitting.game
  _ = sitting.respond(:keep, 0)
  proof keeping_every_label_wins(before, supposed.known, sitting.game)
  _ = sitting.respond(:check, 0)
  sitting.is_solved
}

proof fn keeping_every_label_wins(before: Game, known: Known, after: Game) {
  require before.to_keep == known, is_after(before, :keep, after)
  require before.layout().everyone().without(known.cards()).is_empty()
  claim is_won(after)

  cards.same_cards_are_equal(after.turned, before.turned)
  cards.same_cards_are_equal(after.labels, known.trues)
}

// A move and then undo leave every face and label as they were, and the earlier moves still to take
// back. This too is only here to be proved.
pub fn undo_takes_back(take sitting: Session, move: Command) -> Bool {
  proved require is_move(move)
  claim result

  before = copy sitting.game
  _ = sitting.respond(move, 0)
  if look_alike(sitting.game, before) { return true }
  prove sitting.game.past.last() == before.position()
  prove is_allowed(sitting, :undo(none))
  _ = sitting.respond(:undo(none), 0)
  prove lies_as(sitting.game, before.position())
  proof game.position_is_what_shows(sitting.game, before.position())
  look_alike(sitting.game, before) and sitting.game.past == before.past
}

fn look_alike(a: Game, b: Game) -> Bool {
  every seat in 0..max_cards {
    a.turned.has(seat) == b.turned.has(seat) and a.label_of(seat) == b.label_of(seat)
  }
}

// While any listed circle is standing, the table is a paradox.
pub proof fn standing_means_paradox(sitting: Session) {
  spec layout = sitting.game.layout()
  claim every listed in sitting.circles {
    if listed.is_standing(layout) { is_paradox(layout) }
  }
}

// The rest of this file says what the commands do, in the terms that the claims use.

// The session is at this id, with nothing turned, labeled, supposed, counted or to undo, and only
// the opening's circle listed.
pub spec fn is_fresh(sitting: Session, id: DealId) -> Bool {
  sitting.id == id
    and not sitting.is_solved
    and sitting.score == Score {}
    and sitting.game.turned.is_empty()
    and sitting.game.labeled.is_empty()
    and sitting.game.to_keep is none
    and sitting.game.past.is_empty()
    and sitting.game.verdict() is :paradox(cited)
    and sitting.circles == [Circle { cited, turned: CardSet {} }]
}

pub spec fn is_move(command: Command) -> Bool {
  command is :turn(_) | :label(_, _) | :label_all(_) | :keep | :reset
}

pub spec fn is_allowed(sitting: Session, move: Command) -> Bool {
  game = sitting.game
  not sitting.is_solved and match move {
    :turn(chosen) =>
      are_on_table(game, chosen) and game.turned.toggling(chosen).size() <= game.deal.turn_limit
    :label(chosen, _) => are_on_table(game, chosen)
    :label_all(labels) => labels.size == game.deal.cards.size
    :keep => game.to_keep is not none
    :reset => true
    :undo(named) => can_undo(game, named)
    else => false
  }
}

spec fn are_on_table(game: Game, chosen: CardSet) -> Bool {
  every seat in game.deal.cards.size..max_cards { not chosen.has(seat) }
}

// The cards are the same, and each lies and is labeled as the move leaves it.
pub spec fn is_after(before: Game, move: Command, after: Game) -> Bool {
  after.deal == before.deal and every seat in 0..max_cards {
    after.turned.has(seat) == is_turned_after(before, move, seat)
      and after.label_of(seat) == label_after(before, move, seat)
  }
}

spec fn is_turned_after(game: Game, move: Command, seat: Seat) -> Bool {
  match move {
    :turn(chosen) if chosen.has(seat) => not game.turned.has(seat)
    :reset => false
    :undo(named) => undone_to(game, named, seat).turned.has(seat)
    else => game.turned.has(seat)
  }
}

spec fn label_after(game: Game, move: Command, seat: Seat) -> Bool? {
  match move {
    :label(chosen, label) if chosen.has(seat) => label
    :label_all(labels) => labels.get(seat)
    :keep if game.to_keep is some(known) => known.label_of(seat) else game.label_of(seat)
    :reset => none
    :undo(named) => undone_to(game, named, seat).label_of(seat)
    else => game.label_of(seat)
  }
}
