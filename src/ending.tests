import ./cards { Future }
import ./gossip { Guess }
import ./helpers/fixtures
import ./seating { Watchers }

const lucky = Future { job: :spy, home: :igloo, pet: :cat }
const unlucky = Future { job: :baker, home: :boot, pet: :owl }
const watchers = Watchers { yours: 1 }

fn verdict_on(hopes: [Future; 3]) -> Text {
  verdict(Outcome { fortune: lucky, hopes, watchers, your_bets: fixtures.bets }, [
    "You", "Mina", "Otis",
  ])
}

test "the verdict names whoever won" {
  expect verdict_on([lucky, unlucky, unlucky]) == "You win!"
  expect verdict_on([unlucky, unlucky, lucky]) == "Otis wins!"
  expect verdict_on([lucky, lucky, unlucky]) == "You and Mina share the win!"
  expect verdict_on([lucky; 3]) == "You all share the win!"
  expect verdict_on([unlucky; 3]) == "You all share the win!"
}

test "a hope shows whether it came true, and whether it was kept secret" {
  caught = Guess { guesser: 2, about: 1, card: :spy, percent: 50 }
  outcome = Outcome {
    fortune: lucky,
    hopes: [lucky, lucky, unlucky],
    watchers,
    your_bets: fixtures.bets,
    guesses: [caught],
  }

  jobs = seats.map(
    seat => scored_hope(outcome, seat, outcome.hopes[seat].job).map(part => part.text).join("")
  )
  expect jobs == ["★ (Spy)", "★  Spy", "✗ (Baker)"]
  expect verdict(outcome, ["You", "Mina", "Otis"]) == "You win, by keeping more secrets!"
}

test "each player's row has their own hopes, and their wins so far" {
  mixed = Future { job: :wizard, home: :igloo, pet: :frog }
  latest = Outcome {
    fortune: lucky,
    hopes: [unlucky, lucky, mixed],
    watchers,
    your_bets: Future { ..fixtures.bets, pet: :frog },
  }

  earlier = Outcome {
    fortune: lucky,
    hopes: [unlucky, lucky, lucky],
    watchers,
    your_bets: fixtures.bets,
  }

  var page = paint.new_page()
  draw(edit page, ["You", "Mina", "Otis"], latest, [earlier, latest])

  rows = page.text().lines().map(line => line.words().list().join(" "))
  expect rows[verdict_row] == "Mina wins!"
  expect rows[verdict_row + 1..verdict_row + 4] == [
    "You hoped for ✗ (Baker) ✗ (Old Boot) ✗ (Owl) 0 wins",
    "Mina hoped for ★ (Spy) ★ (Igloo) ★ (Cat) 2 wins",
    "Otis hoped for ✗ (Wizard) ★ (Igloo) ✗ Frog 1 win",
  ]
}

const longest = Future { job: :astronaut, home: :lighthouse, pet: :dragon }

// Returns the rows below the verdict, when everyone hopes for `longest` and these children say so.
fn rows_after(your_bets: Future, right_children: [Seat]) -> List<Text> {
  var guesses = List<Guess>()
  for guesser in right_children {
    guesses += longest.cards().map(card => Guess { guesser, about: guesser - 1, card, percent: 50 })
  }

  outcome = Outcome { fortune: lucky, hopes: [longest; 3], watchers, your_bets, guesses }
  var page = paint.new_page()
  draw(edit page, ["You", "Alfie", "Poppy"], outcome, [outcome])
  page.text().lines()[verdict_row + 1..].map(line => "{line.trim()}")
}

test "the ending says which of your bets were right" {
  expect rows_after(longest, [])[4]
    == "Your bets on Poppy: Astronaut is right, Lighthouse is right, Dragon is right."
  expect rows_after(Future { ..lucky, home: :lighthouse }, [])[4]
    == "Your bets on Poppy: Spy is wrong, Lighthouse is right, Cat is wrong."
}

test "the ending says who earned an extra star, and why" {
  cases: List<(List<Seat>, Text)> = [
    ([], ""),
    ([0], "You earn an extra star for naming all three of Poppy's hopes."),
    ([1], "Alfie earns an extra star for naming all three of your hopes."),
    ([2], "Poppy earns an extra star for naming all three of Alfie's hopes."),
    ([0, 1], "You and Alfie each earn an extra star for naming all three hopes."),
    ([1, 2], "Alfie and Poppy each earn an extra star for naming all three hopes."),
    ([0, 1, 2], "You all earn an extra star for naming all three hopes."),
  ]

  for (earners, sentence) in cases {
    bets = if earners.has(you) { longest } else { lucky }
    rows = rows_after(bets, earners.filter(seat => seat != you))
    expect rows[5] == sentence and seats.filter(seat => rows[seat].contains("+★")) == earners
  }
}
