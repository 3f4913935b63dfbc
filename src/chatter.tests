import ./helpers/fixtures
import ./round { Round }

fn drawn(current: Round) -> Frame {
  var page = paint.new_page()
  draw(edit page, current.sight(), current.guesses)
  page
}

// Plays the first move that aiming finds, and the children's replies.
fn play_round(edit current: Round) {
  current.aim(:clockwise)
  current.confirm()
  for _ in 0..6 { current.skip() }
}

test "each child's guesses about you are on their row, and one about a child is whispered" {
  var current = Round.new(fixtures.new_game(your_watcher: each(1, 2)))
  expect drawn(current).text().count("no idea") == 6
    and whisper(current.sight(), current.guesses).is_empty()

  for _ in 0..2 { play_round(edit current) }
  text = drawn(current).text()
  about_you = current.guesses.filter(guess => guess.about == you)
  expect about_you.size > 0 and text.count("no idea") == 6 - about_you.size
  for guess in about_you {
    expect text.lines()[players_row + guess.guesser].contains("{guess.card.title} {guess.percent}%")
  }

  expect text.contains("Mina whispers, “I think Alfie")
    or text.contains("Alfie whispers, “I think Mina")
}

test "a child taunts you only about a card that they've guessed" {
  var current = Round.new(fixtures.new_game(your_watcher: each(1, 2)))
  play_round(edit current)
  current.aim(:clockwise)
  current.confirm()
  for card in Card.all {
    expect taunt(current.sight(), current.guesses, card).is_empty()
  }

  for _ in 0..2 { current.skip() }
  guessed = current.guesses.filter(guess => guess.guesser == 1 and guess.about == you)
  expect guessed.size > 0
  for card in Card.all {
    said = taunt(current.sight(), current.guesses, card).map(part => part.text).join("")
    expect (said == "“I bet you want that {card.title}. I've been watching.”")
      == guessed.any(guess => guess.card == card)
  }
}

test "nobody talks over a preview or a result" {
  var current = Round.new(fixtures.new_game())
  for _ in 0..2 { play_round(edit current) }
  expect drawn(current).text().contains("whispers")
  current.aim(:clockwise)
  expect drawn(current).text().lines()[news_row + 1].is_blank()
  current.confirm()
  current.skip()
  expect drawn(current).text().lines()[news_row + 1].is_blank()
}
