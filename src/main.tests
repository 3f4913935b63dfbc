// These tests run the real main on a fake terminal. Time is simulated, so waiting takes no time.
import sockets { FakeSignals }
import system { FakeEnv, FakeLog, FakeStdin, FakeStdout }
import unix { FakeTerminal }
import ./cards { Card }
import ./helpers/keystrokes { ctrl_c, first_move, play_to_bets, play_to_last_result, skip_result }
import ./helpers/reading { cards_in }

with Env = FakeEnv.new(),
  Log = FakeLog.new(),
  Signals = FakeSignals.new(),
  Stdin = FakeStdin { input: [], stays_open: true },
  Stdout, Console = FakeStdout.new(),
  Terminal = FakeTerminal.new()

const leave_screen = "\x1b[?1049l"

fn set_seed(seed: Str) {
  Env.arguments = ["--seed", seed]
  Env.trusts_arguments = true
}

// Returns what main printed after it closed the screen.
fn printed() -> Text {
  (_, some(rest)) = Stdout.out.cut_bytes(leave_screen) else panic("the screen wasn't closed")
  rest.utf8_lossy()
}

test "q quits, and the terminal is put back" {
  // If the q were lost, the program would rightly keep running.
  run_as_written()
  Stdin.after(1s, "\r1")
  Stdin.after(2s, "q")
  expect main() == 0 and Terminal.mode is :normal
  expect Stdout.out.contains("Which home")
}

test "Ctrl-C isn't a success" {
  run_as_written()
  Stdin.after(1s, ctrl_c)
  expect main() == 130
}

test "the terminal is put back after SIGTERM" {
  run_as_written()  // If the signal were lost, the program would rightly keep running.
  Signals.after(1s, :term)
  _ = main()
  expect Terminal.mode is :normal and Signals.exit_signal == :term
}

test "it says so if there's no terminal" {
  Terminal.attached = false
  expect main() == 1 and Log.lines.any(line => line.contains("can't use the terminal"))
}

test "a bad seed is refused, and no game starts" {
  (seed, problem) = each(("x", "has to be an integer"), ("-1", "is out of range"))
  set_seed(seed)
  expect main() == 2 and Log.lines == ["tinker: --seed {problem} (see --help)"]
  expect Stdout.out.is_empty()
}

test "a finished game's fortune is printed after the screen has closed" {
  run_as_written()
  Stdin.after(1s, "\r111{play_to_bets}111")
  Stdin.after(2s, each("q", "nq", ctrl_c))
  _ = main()
  expect printed().contains("YOUR FORTUNE") and printed().ends_with("╝\n")
}

const readme: [u8] = embed "../README.md"

test "the example in README.md prints the fortune that's shown there" {
  run_as_written()
  set_seed("21")

  // A minute is long enough for three counts at the game's own pace.
  Stdin.after(1s, "\r111")
  for turn in 1..=4 { Stdin.after(1m * turn, first_move) }
  Stdin.after(5m, "443")
  Stdin.after(6m, "q")
  expect main() == 0 and Stdout.out.contains("You win!")
  expect cards_in(printed()) == [:pirate, :submarine, :goose] and readme.contains(printed())
}

test "however you leave between the last count and locking your bets, that fortune is printed" {
  run_as_written()
  set_seed("21")

  // You stop at the last result, at the first bet after some stray keys, or with two bets picked.
  Stdin.after(1s, "\r111{play_to_last_result}" + each("", "{skip_result} nqn", "{skip_result}44"))
  match each(0..3) {
    0 => {
      Stdin.after(2s, "qy")
      expect main() == 0
    }
    1 => {
      Stdin.after(2s, ctrl_c)
      expect main() == 130
    }
    else => {
      Signals.after(2s, :term)
      _ = main()
    }
  }

  expect Stdout.out.utf8_lossy().count("YOUR FORTUNE") == 1
  expect cards_in(printed()) == [:pirate, :submarine, :goose]
  expect not Stdout.out.contains("hoped for")
}

test "with Caps Lock on, going home from the second game prints the first one's fortune" {
  run_as_written()
  set_seed("21")
  Stdin.after(1s, "\r111{play_to_bets}443LLN111QNQY")
  Stdin.after(2s, ctrl_c)  // This only ends a program that didn't quit.
  expect main() == 0

  expect cards_in(printed()) == [:pirate, :submarine, :goose]
}

test "a game that's abandoned prints no fortune" {
  run_as_written()
  Stdin.after(1s, "\r1113\r")
  Stdin.after(60s, "qy")
  expect main() == 0 and not Stdout.out.contains("YOUR FORTUNE")
}

// Plays a game as the keys below do, and returns the cards that are left.
fn survivors(edit app: App) -> Set<Card> {
  :wishing(wished) = app.scene else panic("a game starts with a wish")
  app.start_game(cards.futures(wished.ground.dealt)[0])
  :playing(started) = app.scene else panic("a game has started")
  var current = copy started
  while current.stage is not :over(_) {
    current.aim(:clockwise)
    current.confirm()
    current.skip()
    current.bet(:pick(1))
  }

  app.scene = :playing(current)
  app.deal_again()
  Set.of(current.position().circle.standing)
}

test "each fortune that's printed names its game's survivors, and a seed repeats them" {
  run_as_written()
  set_seed("7")
  one_game = "111{play_to_bets}111"
  Stdin.after(1s, "\r{one_game}n{one_game}q")
  expect main() == 0

  slips = printed().split_text("YOUR FORTUNE").map(paper => "{paper}")
  var app = App.new(7)
  expect slips.size == 3
  for paper in slips[1..] { expect Set.of(cards_in(paper)) == survivors(edit app) }
}
