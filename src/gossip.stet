// The guesses that the children say out loud. They come from the playground alone, so they can't
// give away the speaker's own hopes.
import ./cards { Card, Kind }
import ./children { Playmates }
import ./playground { Playground }
import ./seating { Seat, child_seats, seats }

// A child only names a card that's this much likelier than every other of its kind.
const clear_lead = 0.02

pub data Guess { guesser: Seat, about: Seat, card: Card, percent: Int }

pub fn guesses(ground: Playground, playmates: Playmates) -> List<Guess> {
  var all = List<Guess>()
  for guesser in child_seats {
    for about in seats.filter(seat => seat != guesser) {
      belief = playmates.at(guesser).belief(ground, about)
      for kind in Kind.all {
        ranked = cards.of_kind(ground.dealt, kind).sorted_by(card => -belief.chance(card))
        best = belief.chance(ranked[0])
        if ranked[1..].all(rival => best - belief.chance(rival) >= clear_lead) {
          percent = (100.0 * best).round().to_int(0, 100) else panic("a chance is from 0 to 1")
          all.push(Guess { guesser, about, card: ranked[0], percent })
        }
      }
    }
  }

  all
}
