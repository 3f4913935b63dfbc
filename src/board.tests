import extra/term_ui as ui
import ./fixtures
import ./round { Round }

fn drawn(current: Round) -> Frame {
  var page = paint.new_page()
  draw(edit page, current.sight(), current.game.your_hopes, current.guesses)
  page
}

test "your turn shows the phrases, your hopes and the cards in reach" {
  current = Round.new(fixtures.new_game())
  text = drawn(current).text()
  expect text.contains(
    each("Your turn", "7 beats, clockwise", "1 tinker, tailor", "6 turn around", "●●● ⇄")
  )
  expect text.count("in reach") == current.position().reach().size
  expect text.lines()[players_row].contains("Astronaut        Treehouse        Dragon")
}

test "a proposal shows its count and its landing, and warns you off your own hope" {
  var current = Round.new(fixtures.new_game())
  current.pick(5)
  text = drawn(current).text()
  expect text.contains("9 beats, anticlockwise") and text.contains("┗━━━━9━━━━━┛")
  expect text.contains("knocks out your own ♥ Astronaut.")
}

test "a proposal says which of your hopes the next child could reach" {
  seen = Round.new(fixtures.new_game()).sight()
  expect warning(seen, fixtures.hopes, [:cat, :dragon]).last()?.text == "Mind your Dragon!"
  expect warning(seen, fixtures.hopes, [:cat]).last()?.text == " card, but none of your hopes."
}

test "each beat lights a syllable and a card" {
  var current = Round.new(fixtures.new_game())
  current.pick(2)
  current.confirm()
  for (syllable, card) in [
    ("tin", "Tinker"),
    ("ker,", "Castle"),
    ("tai", "Dragon"),
    ("lor", "Tailor"),
  ] {
    lit = ui.highlighted_text(drawn(current))
    expect lit.words().list().sorted() == [card, syllable]
    current.advance()
  }

  text = drawn(current).text()
  expect text.contains("You removed “astronaut”") and text.contains("Out goes the Tailor!")
}

// Plays the first move that aiming finds, and the children's replies.
fn play_round(edit current: Round) {
  current.aim(:clockwise)
  current.confirm()
  for _ in 0..6 { current.skip() }
}

test "each child's guesses about you are on their row, and one about a child is whispered" {
  var current = Round.new(fixtures.new_game())
  expect drawn(current).text().count("no idea") == 6
    and whisper(current.sight(), current.guesses).is_empty()

  for _ in 0..2 { play_round(edit current) }
  text = drawn(current).text()
  about_you = current.guesses.filter(guess => guess.about == you)
  expect about_you.size > 0 and text.count("no idea") == 6 - about_you.size
  for guess in about_you {
    expect text.lines()[players_row + guess.guesser].contains("{guess.card.title} {guess.percent}%")
  }

  expect text.contains("Mina whispers, “I think Alfie")
    or text.contains("Alfie whispers, “I think Mina")
}

test "a child taunts you only about a card that they've guessed" {
  var current = Round.new(fixtures.new_game())
  play_round(edit current)
  current.aim(:clockwise)
  current.confirm()
  for card in Card.all {
    expect taunt(current.sight(), current.guesses, card).is_empty()
  }

  for _ in 0..2 { current.skip() }
  guessed = current.guesses.filter(guess => guess.guesser == 1 and guess.about == you)
  expect guessed.size > 0
  for card in Card.all {
    said = taunt(current.sight(), current.guesses, card).map(part => part.text).join("")
    expect (said == "“I bet you want that {card.title}. I've been watching.”")
      == guessed.any(guess => guess.card == card)
  }
}

test "after the same counts, your screen is the same whatever the children hope for" (seed: u64) {
  var played = fixtures.new_game(), other = fixtures.new_game(seed: seed)
  while not played.is_over() {
    is_yours = played.ground.to_move == you
    if is_yours {
      expect drawn(Round.new(played)).runs() == drawn(Round.new(other)).runs()
    }

    move = if is_yours { played.ground.position.rhyme.moves()[0] } else { played.child_move() }
    played.play(move)
    other.play(move)
  }
}
