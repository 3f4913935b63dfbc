import ./helpers/fixtures

test "the most stars win, then the most secrets kept, and a tie after that is shared" {
  fortune = Future { job: :spy, home: :igloo, pet: :cat }
  one = Future { job: :baker, home: :boot, pet: :cat }
  nothing = Future { ..one, pet: :owl }
  outcome = Outcome {
    fortune,
    hopes: [one, fortune, nothing],
    watchers: Watchers { yours: 1 },
    your_bets: fixtures.bets,
  }

  expect seats.map(seat => outcome.stars(seat)) == [1, 3, 0] and outcome.winners() == [1]
  expect Outcome { ..outcome, hopes: [one, nothing, one] }.winners() == [0, 2]

  caught = Guess { guesser: 1, about: 0, card: :baker, percent: 50 }
  missed = Guess { guesser: 1, about: 2, card: :spy, percent: 50 }
  expect Outcome { ..outcome, hopes: [one, nothing, one], guesses: [caught, missed] }.winners()
    == [2]
  expect Outcome { ..outcome, hopes: [one, nothing, nothing], guesses: [caught] }.winners() == [0]
  expect Outcome { ..outcome, hopes: [nothing; 3], guesses: [caught] }.winners() == [1, 2]
}

fn secrets_by_seat(outcome: Outcome) -> List<List<Card>> {
  seats.map(seat => outcome.hopes[seat].cards().filter(hope => outcome.is_secret(seat, hope)))
}

test "a hope is a secret unless its owner's watcher names it" {
  hopes = Future { job: :spy, home: :igloo, pet: :cat }
  your_bets = Future { ..fixtures.bets, job: :spy }
  guesses: List<Guess> = [
    Guess { guesser: 1, about: 0, card: :spy, percent: 50 },
    Guess { guesser: 1, about: 2, card: :igloo, percent: 50 },
    Guess { guesser: 2, about: 0, card: :igloo, percent: 50 },
    Guess { guesser: 2, about: 0, card: :cat, percent: 50 },
    Guess { guesser: 2, about: 1, card: :cat, percent: 50 },
  ]

  // It makes no difference whether the hopes came true or were knocked out.
  fortune = each(hopes, Future { job: :baker, home: :boot, pet: :owl })
  first = Outcome {
    fortune,
    hopes: [hopes; 3],
    watchers: Watchers { yours: 1 },
    your_bets,
    guesses,
  }

  second = Outcome { ..first, watchers: Watchers { yours: 2 } }
  expect secrets_by_seat(first) == [[:igloo, :cat], [:spy, :igloo], [:igloo, :cat]]
  expect secrets_by_seat(second) == [[:spy], [:igloo, :cat], [:spy, :cat]]
  expect first.winners() == [0, 1, 2] and second.winners() == [1, 2]
}

test "a child earns an extra star only by naming all three hopes of the player that they watch" {
  hopes = fixtures.hopes
  guesser: Seat = each(1, 2)
  about = each(seats)
  named = each(2, 3)
  outcome = Outcome {
    fortune: hopes,
    hopes: [hopes; 3],
    watchers: Watchers { yours: each(1, 2) },
    your_bets: fixtures.bets,
    guesses: hopes.cards()[..named].map(card => Guess { guesser, about, card, percent: 50 }),
  }

  watched = if guesser == outcome.watchers.yours { you } else { outcome.watchers.yours }
  for seat in seats {
    expect outcome.stars(seat) == 3 + Int(seat == guesser and about == watched and named == 3)
  }
}
