// Capitals, Ctrl-H and keys at random, on every screen.
import random
import ../cards { Future }
import ../helpers/keystrokes {
  backspace, ctrl_h, down, first_move, play_to_bets, right, skip_chant, skip_count,
}
import ../helpers/player { Player }

test "with Caps Lock on, you can look back, deal again, keep playing and go home" {
  var player = Player.new(21)
  last_screen = player.play_game("443")
  expect player.press("L").contains("Count 12 of 12") and player.press("L") == last_screen
  expect player.press("N").contains("Which job do you")

  screen = player.press("111")
  expect player.press("Q").contains("Go home") and player.press("N") == screen
  expect not player.session.has_quit()
  _ = player.press("QY")
  expect player.session.has_quit()
}

test "Q quits in a window that's too small" {
  var player = Player.at_opening_rules(21, (40, 10))
  expect player.press("").contains("The circle needs")
  _ = player.press("Q")
  expect player.session.has_quit()
}

test "Ctrl-H takes back a hope or a bet, until the pet is chosen" {
  var player = Player.new(21)
  _ = player.play_counts(hopes: "1{ctrl_h}455")
  expect player.round().game.your_hopes == Future { job: :wizard, home: :caravan, pet: :cat }

  last_screen = player.press("5{ctrl_h}443")
  expect player.round().outcome()?.your_bets == Future { job: :wizard, home: :igloo, pet: :goose }
  expect player.press(ctrl_h) == last_screen
}

test "on every screen, a capital does what its small letter does, and Ctrl-H what Backspace does" {
  to_scene = each(
    "",
    "1{down}",
    "111",
    "111{right}",
    "111{first_move}",
    "111{first_move}{skip_chant}",
    "111{first_move}{skip_count}",
    "111{play_to_bets}4{down}",
    "111{play_to_bets}443",
  )

  var player = Player.new(21)
  _ = player.press(to_scene + each("", "?", "l", "l?", "q"))
  player.session.resize(each((80, 24), (40, 10)))
  _ = player.press("")

  letters = "abcdefghijklmnopqrstuvwxyz".char_list().map(letter => "{letter}")
  for key in letters + [backspace] {
    var one = copy player, other = copy player
    _ = one.press(key)
    _ = other.press(if key == backspace { ctrl_h } else { key.upper_ascii() })
    expect other.session.has_quit() == one.session.has_quit()

    // A small window would hide what the key did.
    one.session.resize((80, 24))
    other.session.resize((80, 24))
    expect other.frame().runs() == one.frame().runs()
  }
}

// The real event loop survives a panic, but would leave a game stuck on that step.
test "whatever you press, and whenever, each game reaches its fortune without a panic" (seed: u64) {
  var player = Player.new(seed), rng = random.new(seed), steps = 0
  while player.state.outcomes().size < 2 {
    events = player.session.active_events().filter(event => match event {
      :key(:char('q' | 'Q'), _) => player.state.is_mid_game()
      :key(:char('y' | 'Y'), _) => false
      else => true
    })

    if rng.below(4) == 0 and player.session.next_timeout() is some(pause) {
      player.session.advance(pause)
    } else {
      player.session.send_event(events[rng.below(events.size)])
    }

    _ = player.press("")
    steps += 1
    expect steps < 5000 and not player.session.has_quit()
  }
}
