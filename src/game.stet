// One game: the playground, who's playing, and what each of them secretly hopes for.
import random
import ./cards { Card, Future }
import ./children { Playmates }
import ./gossip { Guess }
import ./playground { Playground, Turn }
import ./rhyme { Move }
import ./seating { ByChild, Seat, Watchers, seat_count, seats, you }

type Secrets { hopes: ByChild<Future>, fancy_seed: u64 }

// Each child draws from all the cards, so they may share a hope with each other, or with you.
fn draw_secrets(dealt: [Card], seed: u64) -> Secrets {
  var rng = random.new(seed)
  futures = cards.futures(dealt)
  first = futures[rng.below(futures.size)]
  second = futures[rng.below(futures.size)]
  Secrets { hopes: ByChild(first, second), fancy_seed: rng.next() }
}

pub type Game {
  pub readonly ground: Playground,
  pub readonly playmates: Playmates,
  pub readonly your_hopes: Future,
  secrets: Secrets,
}

pub fn Game.new(ground: Playground, playmates: Playmates, your_hopes: Future, seed: u64) -> Game {
  // Your hopes leave no trace on anything that the children are given.
  claim result.ground == ground and result.playmates == playmates
  claim result.secrets == draw_secrets(ground.dealt, seed)
  claim result.your_hopes == your_hopes

  Game { ground, playmates, your_hopes, secrets: draw_secrets(ground.dealt, seed) }
}

// Returns the hopes that the player in this seat plays for, and is scored on.
pub spec fn Game.hopes_of(self, seat: Seat) -> Future {
  if seat == you { @your_hopes } else { @secrets.hopes.at(seat) }
}

pub fn Game.is_over(self) -> Bool { @ground.position.circle.is_settled() }

// Returns the move of the child whose turn it is.
pub fn Game.child_move(self) -> Move {
  require @ground.to_move != you and not @is_over()

  // The child in that seat chooses it, for the hopes that they'll be scored on.
  claim before children.Child.choose(child, seen, hopes, _) {
    child == @playmates.at(@ground.to_move)
      and seen == @ground
      and hopes == @hopes_of(@ground.to_move)
  }

  claim children.Child.choose returned result

  // They only knock out one of those hopes if every move would.
  spec position = @ground.position
  spec own = @hopes_of(@ground.to_move)
  claim position.allows(result)
  claim if own.has(position.landing(result)) {
    every move in position.rhyme.moves() { own.has(position.landing(move)) }
  }

  seat = @ground.to_move
  var fancies = random.stream(@secrets.fancy_seed, @ground.turns.size)
  @playmates.at(seat).choose(@ground, @secrets.hopes.at(seat), edit fancies)
}

pub spec fn Game.is_same_but_for_your_hopes(self, other: Game) -> Bool {
  identical(other, Game { ..self, your_hopes: other.your_hopes })
}

// If you'd hoped for anything else, and chosen the same counts, a child would make the same move.
pub proof fn children_cannot_peek(game: Game, other: Game) {
  require game.is_same_but_for_your_hopes(other)
  require game.ground.to_move != you and not game.is_over()

  claim game.child_move() == other.child_move()
}

// Returns whether this game is `before` with one more turn, and nothing else changed.
pub spec fn Game.follows(self, before: Game, move: Move) -> Bool {
  was = before.ground
  identical(self, Game { ..before, ground: @ground })
    and @ground.dealt == was.dealt
    and @ground.watchers == was.watchers
    and @ground.position == was.position.after(move)
    and @ground.to_move == seating.seat_after(was.to_move)
    and @ground.turns == was.turns + [Turn { seat: was.to_move, before: was.position, move }]
}

pub fn Game.play(edit self, move: Move) {
  // All that the children learn from a turn is the move itself.
  claim @follows(old self, move)

  // allow(slow-guard): checking the move is a look at fifteen cards, once a turn.
  @ground.play(move)
}

// `hopes` is by seat, and `guesses` has the children's last word. Yours is `your_bets`.
pub data Outcome {
  fortune: Future,
  hopes: [Future; seat_count],
  watchers: Watchers,
  your_bets: Future,
  guesses: List<Guess> = [],
}

// This is the only way for another module to learn the children's hopes.
pub fn Game.outcome(self, your_bets: Future) -> Outcome? {
  claim (result is not none) == @is_over()

  // Everyone is scored on their own hopes, against the survivors and everyone's last guesses.
  claim if result is some(outcome) {
    (every seat: Seat { outcome.hopes[seat] == @hopes_of(seat) })
      and (every card: Card {
        outcome.fortune.has(card) == @ground.position.circle.standing.has(card)
      })
      and outcome.watchers == @ground.watchers
      and outcome.watchers.watched_by(you) == @ground.watchers.child_you_watch()
      and outcome.your_bets == your_bets
      and outcome.guesses == gossip.guesses(@ground, @playmates)
  }

  if not @is_over() { return none }
  Outcome {
    fortune: @ground.position.circle.fortune(),
    hopes: [@your_hopes, @secrets.hopes.first, @secrets.hopes.second],
    watchers: @ground.watchers,
    your_bets,
    guesses: gossip.guesses(@ground, @playmates),
  }
}

pub fn Outcome.stars(self, seat: Seat) -> Size {
  spec hoped = @hopes[seat]
  claim result
    == Int(hoped.job == @fortune.job)
      + Int(hoped.home == @fortune.home)
      + Int(hoped.pet == @fortune.pet)
      + Int(@has_extra_star(seat))

  @hopes[seat].cards().count(card => @fortune.has(card)) + Int(@has_extra_star(seat))
}

pub fn Outcome.has_extra_star(self, seat: Seat) -> Bool {
  // It takes naming all three hopes of the player that they watch.
  claim every player: Seat {
    hoped = @hopes[player]
    if @watchers.watcher_of(player) == seat {
      result == every hope in [hoped.job, hoped.home, hoped.pet] { @names(seat, player, hope) }
    }
  }

  @secrets_kept(@watchers.watched_by(seat)) == 0
}

// Returns whether this card is among one player's final guesses about another.
spec fn Outcome.names(self, guesser: Seat, about: Seat, card: Card) -> Bool {
  if guesser == you {
    return about == @watchers.watched_by(you) and @your_bets.has(card)
  }

  any guess in @guesses {
    guess.guesser == guesser and guess.about == about and guess.card == card
  }
}

pub fn Outcome.is_secret(self, seat: Seat, hope: Card) -> Bool {
  // Only the watcher can take a secret from its owner, and they do so by naming it.
  claim result == not @names(@watchers.watcher_of(seat), seat, hope)

  watcher = @watchers.watcher_of(seat)
  if watcher == you { return not @your_bets.has(hope) }
  not @guesses.any(guess => guess.guesser == watcher and guess.about == seat and guess.card == hope)
}

pub fn Outcome.secrets_kept(self, seat: Seat) -> Size {
  spec hoped = @hopes[seat]
  claim result == [hoped.job, hoped.home, hoped.pet].count(
    hope => not @names(@watchers.watcher_of(seat), seat, hope)
  )

  @hopes[seat].cards().count(hope => @is_secret(seat, hope))
}

// Whatever anyone but a player's watcher had guessed, that player would have the same secrets.
pub proof fn only_the_watcher_counts(one: Outcome, other: Outcome, seat: Seat) {
  require one.hopes == other.hopes and one.watchers == other.watchers
  require if one.watchers.watcher_of(seat) == you {
    one.your_bets == other.your_bets
  } else {
    one.guesses.filter(guess => guess.guesser == one.watchers.watcher_of(seat))
      == other.guesses.filter(guess => guess.guesser == one.watchers.watcher_of(seat))
  }

  claim every hope: Card { one.is_secret(seat, hope) == other.is_secret(seat, hope) }
  claim one.secrets_kept(seat) == other.secrets_kept(seat)
}

// Stars are often tied, so settling that by secrets is what makes a bluff worth the trouble.
fn Outcome.score(self, seat: Seat) -> (Size, Size) { (@stars(seat), @secrets_kept(seat)) }

pub fn Outcome.winners(self) -> List<Seat> {
  // You win unless someone has more stars, or as many stars and more secrets.
  claim every seat: Seat {
    result.has(seat) == not any other in seats {
      @stars(other) > @stars(seat)
        or (@stars(other) == @stars(seat) and @secrets_kept(other) > @secrets_kept(seat))
    }
  }

  // Somebody always wins, and nobody wins twice.
  claim result.size > 0 and result.all_distinct(seat => seat)

  seats.filter(seat => seats.all(other => @score(other) <= @score(seat)))
}
