// A puzzle that's fit to play. `Deal.of` is the only way to make one.
import ./cards { CardSet, Cards, Labels, Layout, is_consistent, is_self_contained }
import ./paradox { has_no_rival, is_paradox }

// The cards to turn, and the labels that then work.
pub data Repair { turned: CardSet, labels: Labels }

pub type Deal {
  pub readonly cards: Cards,
  pub readonly turn_limit: Size,
  pub readonly repair: Repair,
}
  // Its sentences speak only of cards on the table.
  claim is_self_contained(@cards)
  // Every deal starts in paradox.
  claim is_paradox(Layout { cards: @cards })
  // Every deal can be repaired within its turn limit.
  claim @repair.turned.size() <= @turn_limit
  claim is_consistent(Layout { cards: @cards, turned: @repair.turned }, @repair.labels)
  // Only the repair's labels work on its faces, so a hint can give a reason for each.
  claim has_no_rival(Layout { cards: @cards, turned: @repair.turned }, @repair.labels)
  // The repair needs no card that isn't on the table.
  claim @repair.turned.is_on_table(@cards)
  claim @repair.labels.is_on_table(@cards)

// Returns none unless the cards speak only of one another and start in paradox, and the repair
// works within the limit, with the only labels that work on its faces.
pub fn Deal.of(cards: Cards, turn_limit: Size, repair: Repair) -> Deal? {
  claim (result is not none)
    == (is_self_contained(cards)
      and is_paradox(Layout { cards })
      and repair.turned.size() <= turn_limit
      and is_consistent(Layout { cards, turned: repair.turned }, repair.labels)
      and has_no_rival(Layout { cards, turned: repair.turned }, repair.labels)
      and repair.turned.union(repair.labels).is_on_table(cards))
  claim if result is some(made) {
    made.cards == cards and made.turn_limit == turn_limit and made.repair == repair
  }

  repaired = Layout { cards, turned: repair.turned }
  everyone = repaired.everyone()
  for card in cards {
    subjects = card.front.subjects(cards).union(card.back.subjects(cards))
    if not subjects.is_on_table(cards) { return none }
  }

  if not repair.turned.is_on_table(cards) { return none }
  if not repair.labels.is_on_table(cards) { return none }
  if repair.turned.size() > turn_limit { return none }
  if not repaired.all_agree(everyone, repair.labels) { return none }
  if paradox.other_labels_work(repaired, repair.labels) { return none }
  if paradox.smallest_circle(Layout { cards }) is none { return none }

  Deal { cards, turn_limit, repair }
}

// Returns a repair for each labeling that has one. It turns just the cards whose fronts disagree.
pub fn repairs(cards: Cards) -> List<Repair> {
  fronts = Layout { cards }
  backs = Layout { cards, turned: fronts.everyone() }
  var found = List<Repair>()
  for bits in 0..(1 << cards.size) {
    labels = Labels { bits: u8(bits) }
    turned = fronts.disagreeing(labels)
    if backs.all_agree(turned, labels) { found.push(Repair { turned, labels }) }
  }

  found
}
