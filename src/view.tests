import random
import ./cards { Card, Future, Kind }
import ./game { Game }
import ./helpers/fixtures
import ./helpers/keystrokes {
  backspace, ctrl_h, down, escape, first_move, left, play_to_bets, play_to_last_result, play_turn,
  right, skip_chant, skip_children, skip_count, skip_result, up,
}
import ./helpers/player { Player }

test "the game waits while the window is too small" {
  var player = Player.new()
  _ = player.press("1113\r")
  player.session.resize(each((79, 24), (80, 23), (20, 6)))
  _ = player.press(" ")
  expect player.watch().contains("The circle needs")
  expect player.round().game.ground.turns.is_empty()

  player.session.resize((200, 60))
  _ = player.press("")
  expect player.watch().contains("Your turn")
}

test "the game waits while you read the rules" {
  var player = Player.new()
  _ = player.press("1113\r?")
  expect player.watch().contains("guesses miss.")
  expect player.round().game.ground.turns.is_empty()

  _ = player.press(each("?", "\r", " ", "\x1b"))
  expect player.watch().contains("Your turn")
}

test "the rules say that only the final guesses break a tie" {
  var player = Player.new()
  expect player.press("?").contains("final guesses")
}

test "the rules explain watchers on a second page, and both end above the row of keys" {
  var player = Player.new()
  first = player.press("?")
  expect first.contains("their watcher's final")
  expect first.lines()[21].contains("says how.") and first.lines()[22].is_blank()
  expect first.lines()[23].trim() == "→ next page  Enter play  q quit"

  second = player.press(right)
  expect second.words()
    .list()
    .join(" ")
    .contains(
      each(
        "turns at watching you",
        "counts against you.",
        "that child watches your watcher",
        "earns an extra ★",
        "Press l",
        "A ♥ marks that player's hopes",
        "only shown once your bets are locked.",
        "keep their hopes out of the next player's reach.",
      )
    )
  expect second.lines()[22].is_blank() and player.press(left) == first
  expect player.press("{right}\r").contains("Which job") and player.press("?") == first
}

test "in the middle of a game, q asks first, and the game waits" {
  var player = Player.new()
  _ = player.press("1113\rq ")
  expect player.watch().contains("Go home") and not player.session.has_quit()
  expect player.round().game.ground.turns.is_empty()

  _ = player.press(each("n", "\x1b"))
  expect player.watch().contains("Your turn")
  _ = player.press("qy")
  expect player.session.has_quit()
}

test "q quits on a screen of any size" (columns: u8, rows: u8) {
  var player = Player.new()
  player.session.resize((Int(columns), Int(rows)))
  _ = player.press("q")
  expect player.session.has_quit()
}

// Returns each screen of one turn: on yours the prompt and a preview of every move, and then each
// beat of the chant and its result.
fn screens_of_turn(played: Game) -> List<Frame> {
  var current = Round.new(played), screens = List<Frame>()
  screens.push(screen_of(current))
  if played.ground.to_move == you {
    for target in current.position().reach() {
      current.aim(:clockwise)
      for _ in current.position().ways_to(target) {
        current.try_another_way()
        screens.push(screen_of(current))
      }
    }

    current.confirm()
  }

  while current.stage is :chanting(_, _) {
    screens.push(screen_of(current))
    current.advance()
  }

  screens + [screen_of(current)]
}

fn screen_of(current: Round) -> Frame {
  var state = App.new(1)
  state.open_rules = none
  state.scene = :playing(current)
  draw(state)
}

type Seed = u8 where it < 8

test "no preview, chant or result depends on what the children hope for" (seed: Seed) {
  var other = fixtures.new_game(seed: 2 + seed)
  for (played, move) in fixtures.play_through(fixtures.new_game()) {
    // A child who hopes for something else may well choose another move.
    if played.ground.to_move == you or other.child_move() == move {
      expect screens_of_turn(played).map(screen => screen.runs())
        == screens_of_turn(other).map(screen => screen.runs())
    }

    other.play(move)
  }
}

// Returns all the words on the screen but those that are there to remind you of your hopes: their
// row, their hearts and the end of a preview's warning.
fn without_reminders(screen: Frame) -> List<Text> {
  lines = screen.text().lines()
  (lines[..paint.players_row] + lines[paint.players_row + 1..]).map(line => {
    var words = line.cut_text("each ! card").0.replace("your own ♥", "the")
    for mark in [" ♥ ", "─", "━", "═"] { words = words.replace(mark, "") }
    "{words.trim()}"
  })
}

test "after the same counts, the children say and do the same whatever you hope for" {
  start = fixtures.new_game(first: each(0, 1))
  ground = start.ground

  // Between them, these hope for every card.
  var others = List.filled_by(5, at => {
    hopes = Future {
      job: cards.of_kind(ground.dealt, :job)[at],
      home: cards.of_kind(ground.dealt, :home)[at],
      pet: cards.of_kind(ground.dealt, :pet)[at],
    }

    Game.new(ground, start.playmates, hopes, 1)
  })

  var heard = ""
  for (played, move) in fixtures.play_through(start) {
    said = screens_of_turn(played).map(screen => without_reminders(screen))
    for other in others {
      expect screens_of_turn(other).map(screen => without_reminders(screen)) == said
    }

    heard.add(said.join([]).join(""))

    for edit other in others {
      expect played.ground.to_move == you or Round.new(other).stage == :chanting(move, 0)
      other.play(move)
    }
  }

  expect ["%", "whispers", "I bet"].all(words => heard.contains(words))
}

test "whichever keys you wish with, the children hope for the same cards and make the same moves" {
  counts = "{play_to_bets}111"
  var player = Player.new(), other = Player.new()
  _ = player.press("111{counts}")
  _ = other.press(each("234", "{down}\r{up}\r{up}\r", "5{backspace}43{down}\r") + counts)

  (played, other_played) = (player.round().game, other.round().game)
  expect played.is_over() and played.your_hopes != other_played.your_hopes
  expect played.ground == other_played.ground
  expect player.state.outcomes()[0].hopes[1..] == other.state.outcomes()[0].hopes[1..]
}

// The real event loop survives a panic, but would leave a game stuck on that step.
test "whatever you press, and whenever, each game reaches its fortune without a panic" (seed: u64) {
  var player = Player.new(seed), rng = random.new(seed), steps = 0
  while player.state.outcomes().size < 2 {
    events = player.session.active_events().filter(event => match event {
      :key(:char('q' | 'Q'), _) => player.state.is_mid_game()
      :key(:char('y' | 'Y'), _) => false
      else => true
    })

    if rng.below(4) == 0 and player.session.next_timeout() is some(pause) {
      player.session.advance(pause)
    } else {
      player.session.send_event(events[rng.below(events.size)])
    }

    _ = player.press("")
    steps += 1
    expect steps < 5000 and not player.session.has_quit()
  }
}

test "while you're betting, q asks first" {
  var player = Player.new(21)
  _ = player.play_counts()
  screen = player.press(each("", "4{down}"))
  expect player.press("q1").contains("Go home") and not player.session.has_quit()
  expect player.press("n") == screen
  expect not player.press("qy").contains("hoped for") and player.session.has_quit()
}

test "with Caps Lock on, you can look back, deal again, keep playing and go home" {
  var player = Player.new(21)
  last_screen = player.play_game("443")
  expect player.press("L").contains("Count 12 of 12") and player.press("L") == last_screen
  expect player.press("N").contains("Which job do you")

  screen = player.press("111")
  expect player.press("Q").contains("Go home") and player.press("N") == screen
  expect not player.session.has_quit()
  _ = player.press("QY")
  expect player.session.has_quit()
}

test "Q quits in a window that's too small" {
  var player = Player.at_opening_rules(21, (40, 10))
  expect player.press("").contains("The circle needs")
  _ = player.press("Q")
  expect player.session.has_quit()
}

test "Ctrl-H takes back a hope or a bet, until the pet is chosen" {
  var player = Player.new(21)
  _ = player.play_counts(hopes: "1{ctrl_h}455")
  expect player.round().game.your_hopes == Future { job: :wizard, home: :caravan, pet: :cat }

  last_screen = player.press("5{ctrl_h}443")
  expect player.round().outcome()?.your_bets == Future { job: :wizard, home: :igloo, pet: :goose }
  expect player.press(ctrl_h) == last_screen
}

test "on every screen, a capital does what its small letter does, and Ctrl-H what Backspace does" {
  to_scene = each(
    "",
    "1{down}",
    "111",
    "111{right}",
    "111{first_move}",
    "111{first_move}{skip_chant}",
    "111{first_move}{skip_count}",
    "111{play_to_bets}4{down}",
    "111{play_to_bets}443",
  )

  var player = Player.new(21)
  _ = player.press(to_scene + each("", "?", "l", "l?", "q"))
  player.session.resize(each((80, 24), (40, 10)))
  _ = player.press("")

  letters = "abcdefghijklmnopqrstuvwxyz".char_list().map(letter => "{letter}")
  for key in letters + [backspace] {
    var one = copy player, other = copy player
    _ = one.press(key)
    _ = other.press(if key == backspace { ctrl_h } else { key.upper_ascii() })
    expect other.session.has_quit() == one.session.has_quit()

    // A small window would hide what the key did.
    one.session.resize((80, 24))
    other.session.resize((80, 24))
    expect other.frame().runs() == one.frame().runs()
  }
}
