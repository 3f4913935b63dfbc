import ./cards { Future }
import ./game { Game }
import ./helpers/fixtures
import ./helpers/keystrokes { backspace, down, play_to_bets, up }
import ./helpers/player { Player }

// Returns each screen of one turn: on yours the prompt and a preview of every move, and then each
// beat of the chant and its result.
fn screens_of_turn(played: Game) -> List<Frame> {
  var current = Round.new(played), screens = List<Frame>()
  screens.push(screen_of(current))
  if played.ground.to_move == you {
    for target in current.position().reach() {
      current.aim(:clockwise)
      for _ in current.position().ways_to(target) {
        current.try_another_way()
        screens.push(screen_of(current))
      }
    }

    current.confirm()
  }

  while current.stage is :chanting(_, _) {
    screens.push(screen_of(current))
    current.advance()
  }

  screens + [screen_of(current)]
}

fn screen_of(current: Round) -> Frame {
  var state = App.new(1)
  state.open_rules = none
  state.scene = :playing(current)
  draw(state)
}

type Seed = u8 where it < 8

test "no preview, chant or result depends on what the children hope for" (seed: Seed) {
  var other = fixtures.new_game(seed: 2 + seed)
  for (played, move) in fixtures.play_through(fixtures.new_game()) {
    // A child who hopes for something else may well choose another move.
    if played.ground.to_move == you or other.child_move() == move {
      expect screens_of_turn(played).map(screen => screen.runs())
        == screens_of_turn(other).map(screen => screen.runs())
    }

    other.play(move)
  }
}

// Returns all the words on the screen but those that are there to remind you of your hopes: their
// row, their hearts and the end of a preview's warning.
fn without_reminders(screen: Frame) -> List<Text> {
  lines = screen.text().lines()
  (lines[..paint.players_row] + lines[paint.players_row + 1..]).map(line => {
    var words = line.cut_text("each ! card").0.replace("your own ♥", "the")
    for mark in [" ♥ ", "─", "━", "═"] { words = words.replace(mark, "") }
    "{words.trim()}"
  })
}

test "after the same counts, the children say and do the same whatever you hope for" {
  start = fixtures.new_game(first: each(0, 1))
  ground = start.ground

  // Between them, these hope for every card.
  var others = List.filled_by(5, at => {
    hopes = Future {
      job: cards.of_kind(ground.dealt, :job)[at],
      home: cards.of_kind(ground.dealt, :home)[at],
      pet: cards.of_kind(ground.dealt, :pet)[at],
    }

    Game.new(ground, start.playmates, hopes, 1)
  })

  var heard = ""
  for (played, move) in fixtures.play_through(start) {
    said = screens_of_turn(played).map(screen => without_reminders(screen))
    for other in others {
      expect screens_of_turn(other).map(screen => without_reminders(screen)) == said
    }

    heard.add(said.join([]).join(""))

    for edit other in others {
      expect played.ground.to_move == you or Round.new(other).stage == :chanting(move, 0)
      other.play(move)
    }
  }

  expect ["%", "whispers", "I bet"].all(words => heard.contains(words))
}

test "whichever keys you wish with, the children hope for the same cards and make the same moves" {
  counts = "{play_to_bets}111"
  var player = Player.new(), other = Player.new()
  _ = player.press("111{counts}")
  _ = other.press(each("234", "{down}\r{up}\r{up}\r", "5{backspace}43{down}\r") + counts)

  (played, other_played) = (player.round().game, other.round().game)
  expect played.is_over() and played.your_hopes != other_played.your_hopes
  expect played.ground == other_played.ground
  expect player.state.outcomes()[0].hopes[1..] == other.state.outcomes()[0].hopes[1..]
}
