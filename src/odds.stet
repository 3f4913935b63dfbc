// How likely each card is to survive, and how likely a player is to be hoping for it.
import ./cards { Card, Future }
import ./playground { Position, Turn }

// The share of counts that are put down to a slip or a bluff. It keeps every hope possible.
const slip_rate = 0.05

// A chance for each card in the deck.
pub type Odds { by_card: List<F64> }

fn odds_by(chance: fn(Card) -> F64) -> Odds { Odds { by_card: Card.all.map(chance) } }

pub fn Odds.chance(self, card: Card) -> F64 { @by_card[Int(card)] }

// Returns how many of these three cards to expect.
pub fn Odds.total(self, future: Future) -> F64 {
  @chance(future.job) + @chance(future.home) + @chance(future.pet)
}

// Estimates each card's chance of being in the fortune. The standing cards of a kind share one
// place, and those that the next player can reach get a smaller share.
pub fn survival(position: Position) -> Odds {
  standing = position.circle.standing
  reach = position.reach()
  odds_by(card => {
    if not standing.has(card) { return 0.0 }
    shelter(card, reach) / cards.of_kind(standing, card.kind).sum(rival => shelter(rival, reach))
  })
}

// The fewer cards that are in reach, the worse it is to be one of them.
fn shelter(card: Card, reach: [Card]) -> F64 {
  if reach.has(card) { F64(reach.size) / F64(reach.size + 2) } else { 1.0 }
}

// Works out the chance that the player who took these turns hopes for each card. By Bayes' rule, a
// future is as likely as it would have made those choices. `keenness` is how strongly the player
// is taken to prefer a count that's better for their hopes.
pub fn hopes(dealt: [Card], turns: [Turn], keenness: F64) -> Odds {
  var weighted = cards.futures(dealt).map(future => (future, 1.0))
  for turn in turns {
    chosen = survival(turn.before.after(turn.move))
    options = turn.before.rhyme.moves().map(move => survival(turn.before.after(move)))
    for edit entry in weighted { entry.1 *= likelihood(entry.0, chosen, options, keenness) }
  }

  total = weighted.sum(((_, weight)) => weight)
  odds_by(
    card => weighted.sum(((future, weight)) => if future.has(card) { weight } else { 0.0 }) / total
  )
}

// Returns the chance that someone who hopes for this future would pick `chosen` from `options`.
fn likelihood(future: Future, chosen: Odds, options: [Odds], keenness: F64) -> F64 {
  on_purpose = (keenness * chosen.total(future)).exp()
    / options.sum(option => (keenness * option.total(future)).exp())
  (1.0 - slip_rate) * on_purpose + slip_rate / F64(options.size)
}
