// The computer's players. All that a child is given is the playground and their own hopes.
import random { Rng }
import ./cards { Future }
import ./odds { Odds }
import ./playground { Playground }
import ./rhyme { Move }
import ./seating { ByChild, Seat, seat_after }

// - `memory` is how many of each player's latest counts the child remembers.
// - `suspicion` is how much they read into each of those.
// - `spite` is what spoiling a rival's hope is worth to them, where one of their own is worth 1.
// - `whimsy` is the most that a passing fancy adds to a move's worth.
pub table Child | title: Str | nature: Str | memory: Size | suspicion: F64 | spite: F64
    | whimsy: F64 {
  mina  | "Mina"  | "forgets nothing"       | 4 | 14.0 | 0.5 | 0.01
  alfie | "Alfie" | "loves to spoil things" | 2 | 22.0 | 1.0 | 0.02
  poppy | "Poppy" | "is mostly kind"        | 3 | 9.0  | 0.2 | 0.02
  otis  | "Otis"  | "daydreams"             | 1 | 17.0 | 0.5 | 0.12
}

pub type Playmates = ByChild<Child>

// Returns the players' names, by seat.
pub fn player_names(playmates: Playmates) -> List<Text> {
  ["You", playmates.first.title, playmates.second.title]
}

pub fn Child.taunt(self) -> Text {
  match self {
    :mina => "I've been watching."
    :alfie => "Say goodbye to it!"
    :poppy => "Sorry!"
    :otis => "Or was it another one?"
  }
}

// Returns what this child thinks that the player in that seat hopes for.
pub fn Child.belief(self, ground: Playground, about: Seat) -> Odds {
  odds.hopes(ground.dealt, ground.turns_by(about).last_items(@memory), @suspicion)
}

// A child's idea of a player's hopes comes from the deal and that player's counts, and nothing
// else.
pub proof fn belief_comes_from_counts(
  child: Child,
  ground: Playground,
  other: Playground,
  about: Seat,
) {
  require ground.dealt == other.dealt
  require ground.turns.filter(turn => turn.seat == about)
    == other.turns.filter(turn => turn.seat == about)

  claim if child.belief(ground, about) returns odds_here
      and child.belief(other, about) returns odds_there {
    identical(odds_here, odds_there)
  }
}

// Returns the child's move, when it's their turn.
pub fn Child.choose(self, ground: Playground, hopes: Future, edit fancies: Rng) -> Move {
  claim ground.position.allows(result)

  // However spiteful, a child only knocks out a hope of their own if every move would.
  claim if hopes.has(ground.position.landing(result)) {
    every move in ground.position.rhyme.moves() { hopes.has(ground.position.landing(move)) }
  }

  next = seat_after(ground.to_move)
  rivals = [@belief(ground, next), @belief(ground, seat_after(next))]
  moves = ground.position.rhyme.moves()
  harmless = moves.filter(move => not hopes.has(ground.position.landing(move)))
  options = if harmless.is_empty() { moves } else { harmless }
  worths = options.map(move => {
    outcome = odds.survival(ground.position.after(move))
    theirs =
      rivals.sum(rival => ground.dealt.sum(card => rival.chance(card) * outcome.chance(card)))
    outcome.total(hopes) - @spite * theirs + @whimsy * fancies.float()
  })

  options[worths.find_max_by(worth => worth) else panic("there's always a move")]
}
