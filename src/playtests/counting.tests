// Running a count: its chant, the card that goes out and the turns that follow.
import random
import extra/term_ui as ui
import ../cards { Card }
import ../helpers/keystrokes {
  backspace, down, first_move, left, play_count, right, skip_chant, skip_children, skip_result, up,
}
import ../helpers/player { Player }
import ../helpers/reading { cards_after, cards_in, detail, headline }
import ../paint

test "after your count, the children take their turns by themselves" {
  var player = Player.new()
  _ = player.press("111{each(right, left, "3", "25")}\r")
  expect player.watch().contains("Your turn")
  expect player.round().game.ground.turns.size == 3
}

fn Player.lit_cards(edit self) -> List<Card> { cards_in(ui.highlighted_text(@frame())) }

test "the beats, the result and the next child's move each come at their own pace" {
  var player = Player.new(21)
  _ = player.press("111{first_move}")
  for (card, pause) in [(Card.snail, 280ms), (Card.treehouse, 280ms), (Card.frog, 800ms)] {
    expect player.lit_cards() == [card] and player.session.next_timeout() == pause
    _ = player.wait()
  }

  expect detail(player.press("")) == "Out goes the Frog!"
  expect player.session.next_timeout() == 1500ms
  expect headline(player.wait()).starts_with("Mina ") and player.lit_cards() == []
  expect player.session.next_timeout() == 1800ms
  _ = player.wait()
  expect player.lit_cards() == [:submarine]
}

// Returns the screen that shows this count's result, in the first game of seed 21.
fn result_of_count(number: Int) -> Text {
  var player = Player.new(21)
  player.press("111" + play_count.repeat(number - 1) + first_move + skip_chant)
}

test "a result names the card that it makes safe, and says which cards are your own" {
  expect detail(result_of_count(6)) == "Out goes the Cat! That makes the Goose safe."
  expect detail(result_of_count(8)) == "Out goes the Wizard! That makes your own ♥ Pirate safe."
  expect detail(result_of_count(12))
    == "Out goes your own ♥ Treehouse! That makes the Submarine safe."
}

test "on the row of your hopes, one that's out has a ✗, and one that's safe has a ★" {
  var player = Player.new(21)
  for (screen, hopes) in [
    (player.press("111"), "Pirate Treehouse Snail"),
    (result_of_count(4), "Pirate Treehouse Snail ✗"),
    (result_of_count(8), "Pirate ★ Treehouse Snail ✗"),
    (result_of_count(12), "Pirate ★ Treehouse ✗ Snail ✗"),
  ] {
    row = screen.lines()[paint.players_row].words().list().join(" ")
    expect row == "♥ You secretly hope for {hopes}"
  }
}

test "as a child chants, they may taunt the other child" {
  (number, speaker, taunt) = each(
    (8, "Otis", "“I bet Mina wants that Goose. Or was it another one?”"),
    (12, "Mina", "“I bet Otis wants that Dragon. I've been watching.”"),
  )

  var player = Player.new(24)
  screen = player.press("111" + play_count.repeat(number - 1))
  expect headline(screen).starts_with(speaker) and detail(screen) == taunt
  expect detail(player.wait()) == taunt
}

test "whatever keys you mash, the card that you were shown is the one that goes out" (seed: u16) {
  keys = ["1", "2", "3", "4", "5", "6", up, down, left, right, backspace, " "]
  var player = Player.new(seed), rng = random.new(seed)
  _ = player.press("123")
  for _ in 0..4 {
    var shown = ""
    while not shown.contains("knocks out") { shown = player.press(rng.sample(keys, 3).join("")) }

    promise =
      shown.lines().first_where(line => line.contains("knocks out")) else panic("it's there")
    before = player.round().position().circle.standing
    _ = player.press("\r{skip_chant}")
    after = player.round().position().circle.standing
    for card in before { expect after.has(card) == not promise.contains(card.title) }
    _ = player.press(skip_result + skip_children)
  }

  expect player.press("111").contains("YOUR FORTUNE")
}

test "keys that are mashed during a chant don't change which card goes out" (seed: u16) {
  keys = [
    "1",
    "2",
    "3",
    "4",
    "5",
    "6",
    up,
    down,
    left,
    right,
    backspace,
    "\r",
    "n",
    "??",
    "qn",
    "ll",
  ]
  var player = Player.new(seed), rng = random.new(seed)
  _ = player.press("123")
  for _ in 0..4 {
    shown = cards_after("knocks out", player.press(right.repeat(1 + rng.below(5))))
    before = player.round().position().circle.standing
    var screen = player.press("\r")
    while not screen.contains("Out goes") {
      _ = player.press(rng.sample(keys, 1).join(""))
      screen = player.wait()
    }

    after = player.round().position().circle.standing
    expect shown.size == 1 and before.filter(card => not after.has(card)) == shown
    expect cards_after("Out goes", screen) == shown
    _ = player.press(skip_result + skip_children)
  }

  expect player.press("111").contains("YOUR FORTUNE")
}
