// How a game ended, and its scoring: stars, secrets and winners.
import ./cards { Card, Future }
import ./gossip { Guess }
import ./seating { Seat, Watchers, seat_count, seats, you }

// `hopes` is by seat, and `guesses` has the children's last word. Yours is `your_bets`.
pub data Outcome {
  fortune: Future,
  hopes: [Future; seat_count],
  watchers: Watchers,
  your_bets: Future,
  guesses: List<Guess> = [],
}

pub fn Outcome.stars(self, seat: Seat) -> Size {
  spec hoped = @hopes[seat]
  claim result
    == Int(hoped.job == @fortune.job)
      + Int(hoped.home == @fortune.home)
      + Int(hoped.pet == @fortune.pet)
      + Int(@has_extra_star(seat))

  @hopes[seat].cards().count(card => @fortune.has(card)) + Int(@has_extra_star(seat))
}

pub fn Outcome.has_extra_star(self, seat: Seat) -> Bool {
  // It takes naming all three hopes of the player that they watch.
  claim every player: Seat {
    hoped = @hopes[player]
    if @watchers.watcher_of(player) == seat {
      result
        == every hope in [hoped.job, hoped.home, hoped.pet] { @has_guessed(seat, player, hope) }
    }
  }

  @secrets_kept(@watchers.watched_by(seat)) == 0
}

// Returns whether this card is among one player's final guesses about another.
spec fn Outcome.has_guessed(self, guesser: Seat, about: Seat, card: Card) -> Bool {
  if guesser == you {
    return about == @watchers.watched_by(you) and @your_bets.has(card)
  }

  any guess in @guesses {
    guess.guesser == guesser and guess.about == about and guess.card == card
  }
}

pub fn Outcome.is_secret(self, seat: Seat, hope: Card) -> Bool {
  // Only the watcher can take a secret from its owner, and they do so by naming it.
  claim result == not @has_guessed(@watchers.watcher_of(seat), seat, hope)

  watcher = @watchers.watcher_of(seat)
  if watcher == you { return not @your_bets.has(hope) }
  not @guesses.any(guess => guess.guesser == watcher and guess.about == seat and guess.card == hope)
}

pub fn Outcome.secrets_kept(self, seat: Seat) -> Size {
  spec hoped = @hopes[seat]
  claim result == [hoped.job, hoped.home, hoped.pet].count(
    hope => not @has_guessed(@watchers.watcher_of(seat), seat, hope)
  )

  @hopes[seat].cards().count(hope => @is_secret(seat, hope))
}

// Whatever anyone but a player's watcher had guessed, that player would have the same secrets.
pub proof fn only_the_watcher_counts(one: Outcome, other: Outcome, seat: Seat) {
  require one.hopes == other.hopes and one.watchers == other.watchers
  require if one.watchers.watcher_of(seat) == you {
    one.your_bets == other.your_bets
  } else {
    one.guesses.filter(guess => guess.guesser == one.watchers.watcher_of(seat))
      == other.guesses.filter(guess => guess.guesser == one.watchers.watcher_of(seat))
  }

  claim every hope: Card { one.is_secret(seat, hope) == other.is_secret(seat, hope) }
  claim one.secrets_kept(seat) == other.secrets_kept(seat)
}

// Stars are often tied, so settling that by secrets is what makes a bluff worth the trouble.
fn Outcome.score(self, seat: Seat) -> (Size, Size) { (@stars(seat), @secrets_kept(seat)) }

pub fn Outcome.winners(self) -> List<Seat> {
  // You win unless someone has more stars, or as many stars and more secrets.
  claim every seat: Seat {
    result.has(seat) == not any other in seats {
      @stars(other) > @stars(seat)
        or (@stars(other) == @stars(seat) and @secrets_kept(other) > @secrets_kept(seat))
    }
  }

  // Somebody always wins, and nobody wins twice.
  claim result.size > 0 and result.all_distinct(seat => seat)

  seats.filter(seat => seats.all(other => @score(other) <= @score(seat)))
}
