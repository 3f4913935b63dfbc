// Running a count: its chant, the card that goes out and the turns that follow.
import random
import ../helpers/keystrokes {
  backspace, down, left, right, skip_chant, skip_children, skip_result, up,
}
import ../helpers/player { Player }
import ../helpers/reading { cards_after }

test "after your count, the children take their turns by themselves" {
  var player = Player.new()
  _ = player.press("111{each(right, left, "3", "25")}\r")
  expect player.watch().contains("Your turn")
  expect player.round().game.ground.turns.size == 3
}

test "whatever keys you mash, the card that you were shown is the one that goes out" (seed: u16) {
  keys = ["1", "2", "3", "4", "5", "6", up, down, left, right, backspace, " "]
  var player = Player.new(seed), rng = random.new(seed)
  _ = player.press("123")
  for _ in 0..4 {
    var shown = ""
    while not shown.contains("knocks out") { shown = player.press(rng.sample(keys, 3).join("")) }

    promise =
      shown.lines().first_where(line => line.contains("knocks out")) else panic("it's there")
    before = player.round().position().circle.standing
    _ = player.press("\r{skip_chant}")
    after = player.round().position().circle.standing
    for card in before { expect after.has(card) == not promise.contains(card.title) }
    _ = player.press(skip_result + skip_children)
  }

  expect player.press("111").contains("YOUR FORTUNE")
}

test "keys that are mashed during a chant don't change which card goes out" (seed: u16) {
  keys = [
    "1",
    "2",
    "3",
    "4",
    "5",
    "6",
    up,
    down,
    left,
    right,
    backspace,
    "\r",
    "n",
    "??",
    "qn",
    "ll",
  ]
  var player = Player.new(seed), rng = random.new(seed)
  _ = player.press("123")
  for _ in 0..4 {
    shown = cards_after("knocks out", player.press(right.repeat(1 + rng.below(5))))
    before = player.round().position().circle.standing
    var screen = player.press("\r")
    while not screen.contains("Out goes") {
      _ = player.press(rng.sample(keys, 1).join(""))
      screen = player.wait()
    }

    after = player.round().position().circle.standing
    expect shown.size == 1 and before.filter(card => not after.has(card)) == shown
    expect cards_after("Out goes", screen) == shown
    _ = player.press(skip_result + skip_children)
  }

  expect player.press("111").contains("YOUR FORTUNE")
}
