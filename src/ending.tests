import ./cards { Future }
import ./fixtures
import ./gossip { Guess }

const lucky = Future { job: :spy, home: :igloo, pet: :cat }
const unlucky = Future { job: :baker, home: :boot, pet: :owl }

fn verdict_on(hopes: [Future; 3]) -> Text {
  verdict(Outcome { fortune: lucky, hopes, your_watcher: 1, your_bets: fixtures.bets }, [
    "You", "Mina", "Otis",
  ])
}

test "the verdict names whoever won" {
  expect verdict_on([lucky, unlucky, unlucky]) == "You win!"
  expect verdict_on([unlucky, unlucky, lucky]) == "Otis wins!"
  expect verdict_on([lucky, lucky, unlucky]) == "You and Mina share the win!"
  expect verdict_on([lucky; 3]) == "You all share the win!"
  expect verdict_on([unlucky; 3]) == "You all share the win!"
}

test "a hope shows whether it came true, and whether it was kept secret" {
  caught = Guess { guesser: 2, about: 1, card: :spy, percent: 50 }
  outcome = Outcome {
    fortune: lucky,
    hopes: [lucky, lucky, unlucky],
    your_watcher: 1,
    your_bets: fixtures.bets,
    guesses: [caught],
  }

  jobs =
    seats.map(seat => fate(outcome, seat, outcome.hopes[seat].job).map(part => part.text).join(""))
  expect jobs == ["★ (Spy)", "★  Spy", "✗ (Baker)"]
  expect verdict(outcome, ["You", "Mina", "Otis"]) == "You win, by keeping more secrets!"
}

test "each player's row has their own hopes, and their wins so far" {
  mixed = Future { job: :wizard, home: :igloo, pet: :frog }
  latest = Outcome {
    fortune: lucky,
    hopes: [unlucky, lucky, mixed],
    your_watcher: 1,
    your_bets: Future { ..fixtures.bets, pet: :frog },
  }

  earlier = Outcome {
    fortune: lucky,
    hopes: [unlucky, lucky, lucky],
    your_watcher: 1,
    your_bets: fixtures.bets,
  }

  var page = paint.new_page()
  draw(edit page, ["You", "Mina", "Otis"], latest, [earlier, latest])

  rows = page.text().lines().map(line => line.words().list().join(" "))
  expect rows[verdict_row] == "Mina wins!"
  expect rows[verdict_row + 2..verdict_row + 5] == [
    "You hoped for ✗ (Baker) ✗ (Old Boot) ✗ (Owl) 0 wins",
    "Mina hoped for ★ (Spy) ★ (Igloo) ★ (Cat) 2 wins",
    "Otis hoped for ✗ (Wizard) ★ (Igloo) ✗ Frog 1 win",
  ]
}
