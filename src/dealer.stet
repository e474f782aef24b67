// Makes puzzles. It proposes cards, and `Deal.of` decides whether they're fit to play.
import random { Rng }
import ./cards { Bound, Card, CardSet, Cards, Color, Layout, Seat, Sentence }
import ./deal { Deal }
import ./paradox
import ./walk

pub type Level = Int where 1 <= it <= last_level
pub const last_level = 5

// Names a deal. The same level and number always give the same cards.
pub data DealId { level: Level, number: u32 }

data Recipe { card_count: Int, turn_limit: Size }

table recipe_for(level: Level) -> Recipe {
  1    => Recipe { card_count: 4, turn_limit: 1 }
  2    => Recipe { card_count: 5, turn_limit: 1 }
  3    => Recipe { card_count: 6, turn_limit: 2 }
  4    => Recipe { card_count: 7, turn_limit: 2 }
  else => Recipe { card_count: 8, turn_limit: 3 }
}

const max_circle = 5
const max_opening_circle = 4
const max_opening_walk = 12
const rewrites_per_attempt = 600

// Returns a deal that has exactly one solution, which takes every turn. It uses no clock or outside
// randomness, so the id alone decides the cards.
pub fn deal(id: DealId) -> Deal uses nothing {
  recipe = recipe_for(id.level)
  var rng = random.stream(id.number, id.level)
  loop {
    if attempt(recipe, edit rng) is some(made) { return made }
  }
}

// Random cards almost always have many solutions, so this rewrites one face at a time, and keeps
// each rewrite that doesn't make the puzzle worse.
fn attempt(recipe: Recipe, edit rng: Rng) -> Deal? {
  var cards = random_cards(recipe.card_count, edit rng)
  var flaws = flaw_count(cards, recipe.turn_limit)
  for _ in 0..rewrites_per_attempt {
    if flaws == 0 { break }
    proposed = with_one_face_rewritten(cards, edit rng)
    proposed_flaws = flaw_count(proposed, recipe.turn_limit)
    if proposed_flaws <= flaws {
      cards = proposed
      flaws = proposed_flaws
    }
  }

  if flaws > 0 or not opens_well(cards) or has_large_circle(cards, recipe.turn_limit) {
    return none
  }

  repair = try deal.repairs(cards).min_by(each => each.turned.size())
  Deal.of(cards, recipe.turn_limit, repair)
}

// This is 0 just when one repair fits the limit, it takes every turn, and no card is dull.
fn flaw_count(cards: Cards, turn_limit: Size) -> Int {
  var shortcuts = 0, solutions = 0
  for repair in deal.repairs(cards) {
    spare_turns = turn_limit - repair.turned.size()
    if spare_turns == 0 { solutions += 1 }
    if spare_turns > 0 { shortcuts += 1 + spare_turns }
  }

  shortcuts + (solutions - 1).abs() + cards.count(card => card.front == card.back)
}

// The opening paradox is a short circle, and not a lone liar.
fn opens_well(cards: Cards) -> Bool {
  layout = Layout { cards }
  circle = paradox.smallest_circle(layout) else return false
  2 <= circle.size() <= max_opening_circle
    and walk.through(layout, circle).length() <= max_opening_walk
}

// Whether the player could reach a paradox that takes too many cards to explain.
fn has_large_circle(cards: Cards, turn_limit: Size) -> Bool {
  var layout = Layout { cards }
  for bits in 0..(1 << cards.size) {
    layout.turned = CardSet { bits: u8(bits) }
    if layout.turned.size() > turn_limit { continue }
    if paradox.smallest_circle(layout) is some(circle) and circle.size() > max_circle {
      return true
    }
  }

  false
}

fn random_cards(count: Int, edit rng: Rng) -> Cards {
  var colors = List.filled_by(count, seat => if seat % 2 == 0 { Color.red } else { Color.blue })
  rng.shuffle(edit colors)
  var cards: Cards = []
  for seat, color in colors {
    front = random_sentence(seat, colors, edit rng)
    cards.push(Card { color, front, back: random_sentence(seat, colors, edit rng) })
  }

  cards
}

fn with_one_face_rewritten(take cards: Cards, edit rng: Rng) -> Cards {
  seat = rng.below(cards.size)
  sentence = random_sentence(seat, cards.map(card => card.color), edit rng)
  if rng.chance(0.5) { cards[seat].front = sentence } else { cards[seat].back = sentence }
  cards
}

// A sentence names only other cards, though a tally may count the card that it's on.
fn random_sentence(speaker: Seat, colors: [Color], edit rng: Rng) -> Sentence {
  count = colors.size
  neighbors = [(speaker + 1) % count, (speaker + count - 1) % count]
  others = CardSet.first(count).without(CardSet.of([speaker])).seats()
  subjects = if rng.chance(0.4) {
    rng.sample(neighbors, 2)
  } else {
    rng.sample(others, 2).map(seat => Int(seat))
  }

  first = min(subjects[0], subjects[1])
  second = max(subjects[0], subjects[1])
  truth = rng.chance(0.4)  // Denials make more paradoxes.
  match rng.below(12) {
    0..=4 => :one(subjects[0], truth)
    5 => :both(first, second, truth)
    6 => :either(first, second, truth)
    7 => :same(first, second)
    8 => :different(first, second)
    else => random_tally(colors, edit rng)
  }
}

// The number leaves room on both sides, so that the tally could be true and could be false.
fn random_tally(colors: [Color], edit rng: Rng) -> Sentence {
  color = colors[rng.below(colors.size)]
  number = rng.between(1, colors.count(each => each == color) - 1)
  bound: Bound = match rng.below(4) {
    0 => :at_least
    1 => :at_most
    else => :exactly
  }

  :tally(bound, u8(number), color)
}
