// One game: the playground, who's playing, and what each of them secretly hopes for.
import random
import ./cards { Card, Future }
import ./children { Playmates }
import ./gossip { Guess }
import ./playground { Playground, Seat, Turn, seat_count, seats }
import ./rhyme { Move }

pub const you: Seat = 0

type Secrets { hopes: [Future; 2], fancy_seed: u64 }

// Each child draws from all the cards, so they may share a hope with each other, or with you.
fn draw_secrets(dealt: [Card], seed: u64) -> Secrets {
  var rng = random.new(seed)
  futures = cards.futures(dealt)
  first = futures[rng.below(futures.size)]
  second = futures[rng.below(futures.size)]
  Secrets { hopes: [first, second], fancy_seed: rng.next() }
}

pub type Game {
  pub readonly ground: Playground,
  pub readonly playmates: Playmates,
  pub readonly your_hopes: Future,
  secrets: Secrets,
}

pub fn Game.new(ground: Playground, playmates: Playmates, your_hopes: Future, seed: u64) -> Game {
  // Your hopes leave no trace on anything that the children are given.
  claim result.ground == ground and result.playmates == playmates
  claim result.secrets == draw_secrets(ground.dealt, seed)

  Game { ground, playmates, your_hopes, secrets: draw_secrets(ground.dealt, seed) }
}

// Returns the players' names, by seat.
pub fn Game.names(self) -> List<Text> { ["You", @playmates[0].title, @playmates[1].title] }

pub fn Game.is_over(self) -> Bool { @ground.position.circle.is_settled() }

// Returns the move of the child whose turn it is.
pub fn Game.child_move(self) -> Move {
  require @ground.to_move != you and not @is_over()

  at = @ground.to_move - 1
  var fancies = random.stream(@secrets.fancy_seed, @ground.turns.size)
  @playmates[at].choose(@ground, @secrets.hopes[at], edit fancies)
}

// If you'd hoped for anything else, and chosen the same counts, a child would make the same move.
pub proof fn children_cannot_peek(game: Game, other: Game) {
  require identical(other, Game { ..game, your_hopes: other.your_hopes })
  require game.ground.to_move != you and not game.is_over()

  claim game.child_move() == other.child_move()
}

pub fn Game.play(edit self, move: Move) {
  // All that the children learn from a turn is the move itself.
  claim identical(self, Game { ..old self, ground: @ground })
  claim @ground.dealt == (old @ground).dealt
  claim @ground.position == (old @ground).position.after(move)
  claim @ground.turns
    == (old @ground).turns
      + [Turn { seat: (old @ground).to_move, before: (old @ground).position, move }]

  // allow(slow-guard): checking the move is a look at fifteen cards, once a turn.
  @ground.play(move)
}

// `hopes` is by seat, and `guesses` has the children's last word.
pub data Outcome { fortune: Future, hopes: [Future; seat_count], guesses: List<Guess> = [] }

// This is the only way for another module to learn the children's hopes.
pub fn Game.outcome(self) -> Outcome? {
  claim (result is not none) == @is_over()

  if not @is_over() { return none }
  Outcome {
    fortune: @ground.position.circle.fortune(),
    hopes: [@your_hopes, @secrets.hopes[0], @secrets.hopes[1]],
    guesses: gossip.guesses(@ground, @playmates),
  }
}

pub fn Outcome.stars(self, seat: Seat) -> Size {
  @hopes[seat].cards().count(card => @fortune.has(card))
}

pub fn Outcome.was_guessed(self, seat: Seat, hope: Card) -> Bool {
  @guesses.any(guess => guess.about == seat and guess.card == hope)
}

pub fn Outcome.secrets_kept(self, seat: Seat) -> Size {
  @hopes[seat].cards().count(hope => not @was_guessed(seat, hope))
}

// Stars are often tied, so settling that by secrets is what makes a bluff worth the trouble.
fn Outcome.score(self, seat: Seat) -> (Size, Size) { (@stars(seat), @secrets_kept(seat)) }

pub fn Outcome.winners(self) -> List<Seat> {
  seats.filter(seat => seats.all(other => @score(other) <= @score(seat)))
}
