import extra/term_ui as ui
import ./fixtures

fn drawn(current: Round) -> Frame {
  var page = paint.new_page()
  draw(edit page, current)
  page
}

test "your turn shows the phrases, your hopes and the cards in reach" {
  current = Round.new(fixtures.new_game())
  text = drawn(current).text()
  expect text.contains(
    each("Your turn", "7 beats, clockwise", "1 tinker, tailor", "6 turn around", "●●● ⇄")
  )
  expect text.count("in reach") == current.position().reach().size
  expect text.lines()[players_row].contains("Astronaut        Treehouse        Dragon")
}

test "a proposal shows its count and its landing, and warns you off your own hope" {
  var current = Round.new(fixtures.new_game())
  current.pick(5)
  text = drawn(current).text()
  expect text.contains("9 beats, anticlockwise") and text.contains("┗━━━━9━━━━━┛")
  expect text.contains("knocks out your own ♥ Astronaut.")
}

test "a proposal says which of your hopes the next child could reach" {
  played = fixtures.new_game()
  expect warning(played, [:cat, :dragon]).last()?.text == "Mind your Dragon!"
  expect warning(played, [:cat]).last()?.text == " card, but none of your hopes."
}

test "each beat lights a syllable and a card" {
  var current = Round.new(fixtures.new_game())
  current.pick(2)
  current.confirm()
  for (syllable, card) in [
    ("tin", "Tinker"),
    ("ker,", "Castle"),
    ("tai", "Dragon"),
    ("lor", "Tailor"),
  ] {
    lit = ui.highlighted_text(drawn(current))
    expect lit.words().list().sorted() == [card, syllable]
    current.advance()
  }

  text = drawn(current).text()
  expect text.contains("You removed “astronaut”") and text.contains("Out goes the Tailor!")
}
