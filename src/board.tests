import extra/term_ui as ui
import ./helpers/fixtures
import ./round { Round }

fn drawn(current: Round) -> Frame {
  var page = paint.new_page()
  draw(edit page, current.sight(), current.game.your_hopes)
  page
}

test "your turn shows the phrases, your hopes and the cards in reach" {
  current = Round.new(fixtures.new_game())
  text = drawn(current).text()
  expect text.contains(
    each("Your turn", "7 beats, clockwise", "1 tinker, tailor", "6 turn around", "●●● ⇄")
  )
  expect text.count("in reach") == current.position().reach().size
  expect text.lines()[paint.players_row].contains("Astronaut        Treehouse        Dragon")
}

test "a proposal shows its count and its landing, and warns you off your own hope" {
  var current = Round.new(fixtures.new_game())
  current.pick(5)
  text = drawn(current).text()
  expect text.contains("9 beats, anticlockwise") and text.contains("┗━━━━9━━━━━┛")
  expect text.contains("knocks out your own ♥ Astronaut.")
}

test "a proposal says which of your hopes the next child could reach" {
  seen = Round.new(fixtures.new_game()).sight()
  expect warning(seen, fixtures.hopes, [:cat, :dragon]).last()?.text == "Mind your Dragon!"
  expect warning(seen, fixtures.hopes, [:cat]).last()?.text == " card, but none of your hopes."
}

test "each beat lights a syllable and a card" {
  var current = Round.new(fixtures.new_game())
  current.pick(2)
  current.confirm()
  for (syllable, card) in [
    ("tin", "Tinker"),
    ("ker,", "Castle"),
    ("tai", "Dragon"),
    ("lor", "Tailor"),
  ] {
    lit = ui.highlighted_text(drawn(current))
    expect lit.words().list().sorted() == [card, syllable]
    current.advance()
  }

  text = drawn(current).text()
  expect text.contains("You removed “astronaut”") and text.contains("Out goes the Tailor!")
}

test "after the same counts, your screen is the same whatever the children hope for" (seed: u64) {
  var other = fixtures.new_game(seed: seed)
  for (played, move) in fixtures.play_through(fixtures.new_game()) {
    if played.ground.to_move == you {
      expect drawn(Round.new(played)).runs() == drawn(Round.new(other)).runs()
    }

    other.play(move)
  }
}
