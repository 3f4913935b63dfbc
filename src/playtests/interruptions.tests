// The rules, the window's size and the question about quitting, each of which can hold up a game.
import extra/tui { Frame }
import ../helpers/keystrokes { down, escape, left, right }
import ../helpers/player { Player }

test "the game waits while you read the rules" {
  var player = Player.new()
  _ = player.press("1113\r?")
  expect player.watch().contains("guesses miss.")
  expect player.round().game.ground.turns.is_empty()

  _ = player.press(each("?", "\r", " ", escape))
  expect player.watch().contains("Your turn")
}

test "the rules say that only the final guesses break a tie" {
  var player = Player.new()
  expect player.press("?").contains("final guesses")
}

test "the rules explain watchers on a second page, and both end above the row of keys" {
  var player = Player.new()
  first = player.press("?")
  expect first.contains("their watcher's final")
  expect first.lines()[21].contains("says how.") and first.lines()[22].is_blank()
  expect first.lines()[23].trim() == "→ next page  Enter play  q quit"

  second = player.press(right)
  expect second.words()
    .list()
    .join(" ")
    .contains(
      each(
        "turns at watching you",
        "counts against you.",
        "that child watches your watcher",
        "earns an extra ★",
        "Press l",
        "A ♥ marks that player's hopes",
        "only shown once your bets are locked.",
        "keep their hopes out of the next player's reach.",
      )
    )
  expect second.lines()[22].is_blank() and player.press(left) == first
  expect player.press("{right}\r").contains("Which job") and player.press("?") == first
}

test "the game waits while the window is too small" {
  var player = Player.new()
  _ = player.press("1113\r")
  player.session.resize(each((79, 24), (80, 23), (20, 6)))
  _ = player.press(" ")
  expect player.watch().contains("The circle needs")
  expect player.round().game.ground.turns.is_empty()

  player.session.resize((200, 60))
  _ = player.press("")
  expect player.watch().contains("Your turn")
}

test "a larger window has the same page in its middle" {
  var player = Player.new(21), expected = Frame.new((100, 30))
  expected.put_frame(10, 3, player.frame())

  var roomy = Player.at_opening_rules(21, (100, 30))
  expect roomy.press("\r").contains("Which job do you") and roomy.frame().runs() == expected.runs()
}

test "in the middle of a game, q asks first, and the game waits" {
  var player = Player.new()
  _ = player.press("1113\rq ")
  expect player.watch().contains("Go home") and not player.session.has_quit()
  expect player.round().game.ground.turns.is_empty()

  _ = player.press(each("n", escape))
  expect player.watch().contains("Your turn")
  _ = player.press("qy")
  expect player.session.has_quit()
}

test "while you're betting, q asks first" {
  var player = Player.new(21)
  _ = player.play_counts()
  screen = player.press(each("", "4{down}"))
  expect player.press("q1").contains("Go home") and not player.session.has_quit()
  expect player.press("n") == screen
  expect not player.press("qy").contains("hoped for") and player.session.has_quit()
}

test "q quits on a screen of any size" (columns: u8, rows: u8) {
  var player = Player.new()
  player.session.resize((Int(columns), Int(rows)))
  _ = player.press("q")
  expect player.session.has_quit()
}
