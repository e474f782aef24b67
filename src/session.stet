// A sitting at the table: it takes commands, and returns the lines to print.
import ./cards { CardSet, Seat, max_cards }
import ./circle { Circle }
import ./commands { Command }
import ./dealer { DealId, last_level }
import ./game { Game, Refusal, can_undo, card_lies_as, is_won, lies_as, undone_to }
import ./narration
import ./paradox { is_paradox }
import ./supposition
import ./walk { Known }
import ./wording { letter, names }

pub type Session {
  id: DealId,
  game: Game,
  circles: List<Circle> = [],  // the paradoxes shown in this deal, oldest first
  is_solved: Bool = false,
  checks: Int = 0,
  suppositions: Int = 0,
  hints: Int = 0,
}
  // A deal only counts as solved while its table agrees with itself.
  claim if @is_solved { is_won(@game) }
  // Every listed circle is a real contradiction among this deal's cards.
  claim every listed in @circles { listed.is_contradiction_in(@game.deal.cards) }

const welcome = """
  SEE OTHER SIDE

  The cards lie in a ring, and make claims about one another. Only the upward
  faces count. Turn some cards over, then label every card true or false, so that
  each card labeled true tells the truth and each card labeled false lies.
  """

const help = """
  turn B          turn a card over, or back again, which returns the turn
  true A C        label cards true
  false B D       label cards false
  label TFFT      label every card at once, starting from A
  clear A         take labels off
  suppose A true  see what follows from labels, such as "A C true B false"
  keep            put the latest supposition's labels on their cards
  check           win if the table agrees with itself, or else see why it doesn't
  circles         list the paradoxes that you've met, and which still stand
  hint            give away one move, with its reason if it's a label
  show            show the table again
  undo            take back the latest move, or with "undo B", B's part of it
  reset           put the cards back as they were dealt
  new             deal again: "new 3" is level 3 of 5, and "new 3 42" its deal 42
  next            deal at the next level
  quit            stop playing

  A card that counts its own color counts itself too.
  """

fn lines_of(text: Str) -> List<Text> { text.lines().map(line => copy line) }

pub fn introduction() -> List<Text> { lines_of(welcome) }

pub fn Session.new(id: DealId) -> Session {
  claim is_fresh(result, id) and result.game.deal == dealer.deal(id)

  var sitting = Session { id, game: Game.new(dealer.deal(id)) }
  sitting.judge()
  sitting
}

// Shows a fresh deal, and why it's a paradox.
pub fn Session.opening(self) -> List<Text> {
  @table_lines()
    + [""]
    + @verdict_lines()
    + ["", "Try: turn B, suppose A true, true A C, false D, check, hint, or help."]
}

// `fresh_number` is the deal to use if the command asks for a new one and doesn't say which.
pub fn Session.respond(edit self, command: Command, fresh_number: u32) -> List<Text> {
  // A move or an undo that's refused changes nothing, and any other does just what it says.
  claim if (is_move(command) or command is :undo(_)) and not is_allowed(old self, command) {
    self == old self
  }

  claim if is_allowed(old self, command) {
    self == Session { ..old self, game: @game } and is_after(old @game, command, @game)
  } by {
    // Taking the commands one at a time keeps this proof quick.
    cases command
  }

  // A move is remembered exactly when it changes a card.
  claim if is_move(command) {
    before = old @game.position()
    @game.past
      == if @game.position() == before { old @game.past } else { old @game.past + [before] }
  }

  // An undo forgets the latest move once nothing is left of it, and no other.
  claim if command is :undo(_) and (old @game.past).last() is some(before) {
    old @game.past == if @game.position() == before { @game.past + [before] } else { @game.past }
  }

  // An undo that names cards changes no other card.
  claim if command is :undo(some(named)) {
    every seat in 0..max_cards {
      named.has(seat) or card_lies_as(@game, old @game.position(), seat)
    }
  }

  // A check wins exactly when the table agrees with itself, and nothing else wins.
  claim if command is :check { @is_solved == is_won(old @game) }
  claim if @is_solved and not old @is_solved { command is :check }

  // The reply is about the table as it now lies.
  claim if is_allowed(old self, command) or command is :show { result == @table_lines() }
  claim if command is :check and not old @is_solved { result == @verdict_lines() }

  // Looking at the table, or asking about it, leaves it as it is.
  claim if command is :check | :hint { @id == old @id and @game == old @game }
  claim if command is :circles | :show | :help | :quit { self == old self }

  // A supposition that's accepted is counted, and changes only what there is to keep.
  claim if command is :suppose(given) {
    if old @is_solved or not are_on_table(old @game, given.cards()) {
      self == old self
    } else {
      supposed = supposition.follow(old @game.layout(), given)
      self == Session { ..old self, game: @game, suppositions: @suppositions }
        and @suppositions == old @suppositions + 1
        and is_after(old @game, command, @game)
        and @game.past == old @game.past
        and @game.to_keep == (if supposed.clash is none { supposed.known } else { none })
        and result == narration.tell_supposition(@game.layout(), supposed)
    }
  }

  // Within a deal, only a check's paradox joins the circles: at the end, and only if it's new.
  claim if command is not :new(_, _) | :next {
    if command is :check and @game.verdict() is :paradox(cited) {
      shown = Circle.of(@game.layout(), cited)
      @circles == if (old @circles).has(shown) { old @circles } else { old @circles + [shown] }
    } else {
      @circles == old @circles
    }
  }

  // An accepted turn or reset leaves nothing to keep, and so does an undo that turns a card.
  // Otherwise only a supposition or a new deal changes what there is.
  claim if command is not :suppose(_) | :new(_, _) | :next {
    is_dropped = (command is :turn(_) | :reset and is_allowed(old self, command))
      or (command is :undo(_) and @game.turned != old @game.turned)
    @game.to_keep == if is_dropped { none } else { old @game.to_keep }
  }

  // Only a new deal replaces a solved table.
  claim if old @is_solved and command is not :new(_, _) | :next { self == old self }
  claim if command is :new(level, number) {
    is_fresh(self, DealId { level: level else old @id.level, number: number else fresh_number })
  }

  claim if command is :new(_, _) | :next { @game.deal == dealer.deal(@id) }
  claim if command is :next {
    is_fresh(self, DealId { level: min(old @id.level + 1, last_level), number: fresh_number })
  }

  match command {
    :turn(_)
        | :label(_, _)
        | :label_all(_)
        | :suppose(_)
        | :keep
        | :check
        | :hint
        | :undo(_)
        | :reset if @is_solved => ["This deal is solved. {@what_next()}"]
    :turn(chosen) => @play(game => game.turn(chosen))
    :label(chosen, label) => @play(game => game.label(chosen, label))
    :label_all(labels) => @play(game => game.label_all(labels))
    :keep => @play(game => game.keep())
    :reset => @play(game => game.reset())
    :undo(named) => @play(game => game.undo(named))
    :suppose(given) => @suppose(given)
    :check => @check()
    :circles => @circles.map(listed => @circle_line(listed))
    :hint => @hint()
    :show => @table_lines()
    :new(level, number) =>
      @start(DealId { level: level else @id.level, number: number else fresh_number })
    :next => @start(DealId { level: min(@id.level + 1, last_level), number: fresh_number })
    :help => lines_of(help)
    :quit => ["Goodbye."]
  }
}

fn Session.start(edit self, id: DealId) -> List<Text> {
  self = Session.new(id)
  @opening()
}

fn Session.play(edit self, move: fn(edit Game) fails Refusal) -> List<Text> {
  require not @is_solved

  move(edit @game) catch refusal { return @refusal_lines(refusal) }
  @table_lines()
}

fn Session.suppose(edit self, given: Known) -> List<Text> {
  supposed = @game.suppose(given) catch refusal { return @refusal_lines(refusal) }
  @suppositions += 1
  narration.tell_supposition(@game.layout(), supposed)
}

fn Session.check(edit self) -> List<Text> {
  claim @is_solved == is_won(@game)

  @checks += 1
  @judge()
  @verdict_lines()
}

// Records the verdict that the opening or a check is about to show.
fn Session.judge(edit self) {
  verdict = @game.verdict()
  @is_solved = verdict is :won
  if verdict is :paradox(cited) { @circles.push_unique(Circle.of(@game.layout(), cited)) }
}

fn Session.hint(edit self) -> List<Text> {
  hint = @game.hint()
  if hint is not :check { @hints += 1 }
  match hint {
    :turn_back(seat) => ["Hint: {letter(seat)} has to go back. Type: turn {letter(seat)}"]
    :turn(seat) => ["Hint: {letter(seat)} has to be turned. Type: turn {letter(seat)}"]
    :label(seat, label) => narration.reason(@game.layout(), @game.labels_before(seat), seat, label)
      + ["Hint: {letter(seat)} is {label}. Type: {label} {letter(seat)}"]
    :check => ["There's nothing left to change. Type check."]
  }
}

fn Session.score(self) -> Text {
  hints = if @hints == 0 { "no hints" } else { @hints.with_noun("hint", "hints") }
  checks = @checks.with_noun("check", "checks")
  if @suppositions == 0 { return "{checks} and {hints}" }
  "{checks}, {@suppositions.with_noun("supposition", "suppositions")} and {hints}"
}

fn Session.verdict_lines(self) -> List<Text> {
  match @game.verdict() {
    :won => ["The table agrees with itself.", "You win, with {@score()}!", @what_next()]
    :paradox(circle) => narration.explain(@game.layout(), circle)
    :unlabeled(missing) => [
      "No paradox now! These faces can be labeled. Still to label: {names(missing)}.",
    ]
    :mislabeled(wrong) => ["No paradox now, but these labels don't work:"]
      + wrong.seats().map(seat => @mismatch_line(seat))
  }
}

fn Session.mismatch_line(self, seat: Seat) -> Text {
  label = @game.labels.has(seat)
  "  {letter(seat)} is labeled {label}, but under your labels its claim is {not label}."
}

fn Session.circle_line(self, listed: Circle) -> Text {
  faces = if listed.turned.is_empty() { "as dealt" } else { "with {names(listed.turned)} turned" }
  state = if listed.is_standing(@game.layout()) { "standing" } else { "broken" }
  "{names(listed.cited)}, {faces}: {state}."
}

fn Session.refusal_lines(self, refusal: Refusal) -> List<Text> {
  match refusal {
    :not_on_table => ["The cards on the table are {names(@game.layout().everyone())}."]
    :wrong_label_count => ["Give one T or F for each of the {@game.deal.cards.size} cards."]
    :nothing_to_keep => ["Nothing to keep. Try: suppose A true"]
    :nothing_to_undo => ["Nothing to undo."]
    :not_in_move(named) => ["Nothing to undo for {names(named)} in the latest move."]
    :no_room_to_undo(turn_count, advised) => [
      "That would leave {turn_count} cards turned, and the limit is {@game.deal.turn_limit}.",
      "To make room, take back more of the move. Type: undo {wording.letters(advised)}",
    ]
    :too_many_turns => {
      limit = "Only {@game.deal.turn_limit.with_noun("card", "cards")} may be turned at a time."
      if @game.turned.is_empty() {
        [limit]
      } else {
        ["{limit} Turned so far: {names(@game.turned)}. Turn a card again to put it back."]
      }
    }
  }
}

fn Session.what_next(self) -> Text {
  if @id.level == last_level {
    "Type new for another deal."
  } else {
    "Type next for level {@id.level + 1}, or new for another like this."
  }
}

fn Session.table_lines(self) -> List<Text> {
  heading = "Level {@id.level}, deal {@id.number}. Cards turned: {@game.turned.size()} of {@game.deal.turn_limit}."
  [heading, ""] + wording.table_lines(@game)
}

// There are no dead ends: whatever has been played, three commands win. This is here to be proved,
// and the game doesn't call it.
pub fn can_still_be_won(take sitting: Session) -> Bool {
  claim result

  if sitting.is_solved { return true }
  repair = sitting.game.deal.repair
  labels = List.filled_by(sitting.game.deal.cards.size, seat => repair.labels.has(seat))
  _ = sitting.respond(:turn(sitting.game.turned.toggling(repair.turned)), 0)
  proof cards.same_cards_are_equal(sitting.game.turned, repair.turned)
  _ = sitting.respond(:label_all(labels), 0)
  proof cards.same_cards_are_equal(sitting.game.turned, repair.turned)
  proof game.repair_wins(sitting.game)
  _ = sitting.respond(:check, 0)
  sitting.is_solved
}

// After "Every card agrees", keep and check win. This too is only here to be proved.
pub fn agreement_wins(take sitting: Session, given: Known) -> Bool {
  proved require not sitting.is_solved
  proved require given.cards().without(sitting.game.layout().everyone()).is_empty()
  claim result

  layout = sitting.game.layout()
  supposed = supposition.follow(layout, given)
  if supposed.clash is not none or not supposed.open_cards(layout).is_empty() { return true }
  _ = sitting.respond(:suppose(given), 0)
  spec before = sitting.game
  _ = sitting.respond(:keep, 0)
  proof keeping_every_label_wins(before, supposed.known, sitting.game)
  _ = sitting.respond(:check, 0)
  sitting.is_solved
}

proof fn keeping_every_label_wins(before: Game, known: Known, after: Game) {
  require before.to_keep == known, is_after(before, :keep, after)
  require before.layout().everyone().without(known.cards()).is_empty()
  claim is_won(after)

  cards.same_cards_are_equal(after.turned, before.turned)
  cards.same_cards_are_equal(after.labels, known.trues)
}

// A move and then undo leave every face and label as they were, and the earlier moves still to take
// back. This too is only here to be proved.
pub fn undo_takes_back(take sitting: Session, move: Command) -> Bool {
  proved require is_move(move)
  claim result

  before = copy sitting.game
  _ = sitting.respond(move, 0)
  if look_alike(sitting.game, before) { return true }
  prove sitting.game.past.last() == before.position()
  prove is_allowed(sitting, :undo(none))
  _ = sitting.respond(:undo(none), 0)
  prove lies_as(sitting.game, before.position())
  proof game.position_is_what_shows(sitting.game, before.position())
  look_alike(sitting.game, before) and sitting.game.past == before.past
}

fn look_alike(a: Game, b: Game) -> Bool {
  every seat in 0..max_cards {
    a.turned.has(seat) == b.turned.has(seat) and a.label_of(seat) == b.label_of(seat)
  }
}

// While any listed circle is standing, the table is a paradox.
pub proof fn standing_means_paradox(sitting: Session) {
  spec layout = sitting.game.layout()
  claim every listed in sitting.circles {
    if listed.is_standing(layout) { is_paradox(layout) }
  }
}

// The rest of this file says what the commands do, in the terms that the claims use.

// The session is at this id, with nothing turned, labeled, supposed, counted or to undo, and only
// the opening's circle listed.
pub spec fn is_fresh(sitting: Session, id: DealId) -> Bool {
  sitting.id == id
    and not sitting.is_solved
    and sitting.checks == 0
    and sitting.suppositions == 0
    and sitting.hints == 0
    and sitting.game.turned.is_empty()
    and sitting.game.labeled.is_empty()
    and sitting.game.to_keep is none
    and sitting.game.past.is_empty()
    and sitting.game.verdict() is :paradox(cited)
    and sitting.circles == [Circle { cited, turned: CardSet {} }]
}

pub spec fn is_move(command: Command) -> Bool {
  command is :turn(_) | :label(_, _) | :label_all(_) | :keep | :reset
}

pub spec fn is_allowed(sitting: Session, move: Command) -> Bool {
  game = sitting.game
  not sitting.is_solved and match move {
    :turn(chosen) =>
      are_on_table(game, chosen) and game.turned.toggling(chosen).size() <= game.deal.turn_limit
    :label(chosen, _) => are_on_table(game, chosen)
    :label_all(labels) => labels.size == game.deal.cards.size
    :keep => game.to_keep is not none
    :reset => true
    :undo(named) => can_undo(game, named)
    else => false
  }
}

spec fn are_on_table(game: Game, chosen: CardSet) -> Bool {
  every seat in game.deal.cards.size..max_cards { not chosen.has(seat) }
}

// The cards are the same, and each lies and is labeled as the move leaves it.
pub spec fn is_after(before: Game, move: Command, after: Game) -> Bool {
  after.deal == before.deal and every seat in 0..max_cards {
    after.turned.has(seat) == is_turned_after(before, move, seat)
      and after.label_of(seat) == label_after(before, move, seat)
  }
}

spec fn is_turned_after(game: Game, move: Command, seat: Seat) -> Bool {
  match move {
    :turn(chosen) if chosen.has(seat) => not game.turned.has(seat)
    :reset => false
    :undo(named) => undone_to(game, named, seat).turned.has(seat)
    else => game.turned.has(seat)
  }
}

spec fn label_after(game: Game, move: Command, seat: Seat) -> Bool? {
  match move {
    :label(chosen, label) if chosen.has(seat) => label
    :label_all(labels) => labels.get(seat)
    :keep if game.to_keep is some(known) => known.label_of(seat) else game.label_of(seat)
    :reset => none
    :undo(named) => undone_to(game, named, seat).label_of(seat)
    else => game.label_of(seat)
  }
}
