// One game: the playground, who's playing, and what each of them secretly hopes for.
import random
import ./cards { Card, Future }
import ./children { Playmates }
import ./gossip
import ./outcome { Outcome }
import ./playground { Playground, Turn }
import ./rhyme { Move }
import ./seating { ByChild, Seat, seat_after, you }

type Secrets { hopes: ByChild<Future>, fancy_seed: u64 }

// Each child draws from all the cards, so they may share a hope with each other, or with you.
fn draw_secrets(dealt: [Card], seed: u64) -> Secrets {
  var rng = random.new(seed)
  futures = cards.futures(dealt)
  first = futures[rng.below(futures.size)]
  second = futures[rng.below(futures.size)]
  Secrets { hopes: ByChild(first, second), fancy_seed: rng.next() }
}

pub type Game {
  pub readonly ground: Playground,
  pub readonly playmates: Playmates,
  pub readonly your_hopes: Future,
  secrets: Secrets,
}

pub fn Game.new(ground: Playground, playmates: Playmates, your_hopes: Future, seed: u64) -> Game {
  // Your hopes leave no trace on anything that the children are given.
  claim result.ground == ground and result.playmates == playmates
  claim result.secrets == draw_secrets(ground.dealt, seed)
  claim result.your_hopes == your_hopes

  Game { ground, playmates, your_hopes, secrets: draw_secrets(ground.dealt, seed) }
}

// Returns the hopes that the player in this seat plays for, and is scored on.
pub spec fn Game.hopes_of(self, seat: Seat) -> Future {
  if seat == you { @your_hopes } else { @secrets.hopes.at(seat) }
}

pub fn Game.is_over(self) -> Bool { @ground.position.circle.is_settled() }

// Returns the move of the child whose turn it is.
pub fn Game.child_move(self) -> Move {
  require @ground.to_move != you and not @is_over()

  // The child in that seat chooses it, for the hopes that they'll be scored on.
  claim before children.Child.choose(child, seen, hopes, _) {
    child == @playmates.at(@ground.to_move)
      and seen == @ground
      and hopes == @hopes_of(@ground.to_move)
  }

  claim children.Child.choose returned result

  // They only knock out one of those hopes if every move would.
  spec position = @ground.position
  spec own = @hopes_of(@ground.to_move)
  claim position.allows(result)
  claim if own.has(position.landing(result)) {
    every move in position.rhyme.moves() { own.has(position.landing(move)) }
  }

  seat = @ground.to_move
  var fancies = random.stream(@secrets.fancy_seed, @ground.turns.size)
  @playmates.at(seat).choose(@ground, @secrets.hopes.at(seat), edit fancies)
}

pub spec fn Game.is_same_but_for_your_hopes(self, other: Game) -> Bool {
  identical(other, Game { ..self, your_hopes: other.your_hopes })
}

// If you'd hoped for anything else, and chosen the same counts, a child would make the same move.
pub proof fn children_cannot_peek(game: Game, other: Game) {
  require game.is_same_but_for_your_hopes(other)
  require game.ground.to_move != you and not game.is_over()

  claim game.child_move() == other.child_move()
}

// Returns whether this game is `before` with one more turn, and nothing else changed.
pub spec fn Game.follows(self, before: Game, move: Move) -> Bool {
  was = before.ground
  identical(self, Game { ..before, ground: @ground })
    and @ground.dealt == was.dealt
    and @ground.watchers == was.watchers
    and @ground.position == was.position.after(move)
    and @ground.to_move == seat_after(was.to_move)
    and @ground.turns == was.turns + [Turn { seat: was.to_move, before: was.position, move }]
}

pub fn Game.play(edit self, move: Move) {
  // All that the children learn from a turn is the move itself.
  claim @follows(old self, move)

  // allow(slow-guard): checking the move is a look at fifteen cards, once a turn.
  @ground.play(move)
}

// This is the only way for another module to learn the children's hopes.
pub fn Game.outcome(self, your_bets: Future) -> Outcome? {
  claim (result is not none) == @is_over()

  // Everyone is scored on their own hopes, against the survivors and everyone's last guesses.
  claim if result is some(outcome) {
    (every seat: Seat { outcome.hopes[seat] == @hopes_of(seat) })
      and (every card: Card {
        outcome.fortune.has(card) == @ground.position.circle.standing.has(card)
      })
      and outcome.watchers == @ground.watchers
      and outcome.watchers.watched_by(you) == @ground.watchers.child_you_watch()
      and outcome.your_bets == your_bets
      and outcome.guesses == gossip.guesses(@ground, @playmates)
  }

  if not @is_over() { return none }
  Outcome {
    fortune: @ground.position.circle.fortune(),
    hopes: [@your_hopes, @secrets.hopes.first, @secrets.hopes.second],
    watchers: @ground.watchers,
    your_bets,
    guesses: gossip.guesses(@ground, @playmates),
  }
}
