import random
import ./cards { Card, Future, Kind }
import ./game { Game }
import ./helpers/fixtures
import ./helpers/keystrokes {
  backspace, ctrl_h, down, escape, first_move, left, play_to_bets, play_to_last_result, play_turn,
  right, skip_chant, skip_children, skip_count, skip_result, up,
}
import ./helpers/player { Player }
import ./helpers/reading { cards_after, cards_in, hoped_for, marked }
import ./rhyme { Phrase }

test "after your count, the children take their turns by themselves" {
  var player = Player.new()
  _ = player.press("111{each(right, left, "3", "25")}\r")
  expect player.watch().contains("Your turn")
  expect player.round().game.ground.turns.size == 3
}

test "the game waits while the window is too small" {
  var player = Player.new()
  _ = player.press("1113\r")
  player.session.resize(each((79, 24), (80, 23), (20, 6)))
  _ = player.press(" ")
  expect player.watch().contains("The circle needs")
  expect player.round().game.ground.turns.is_empty()

  player.session.resize((200, 60))
  _ = player.press("")
  expect player.watch().contains("Your turn")
}

test "the game waits while you read the rules" {
  var player = Player.new()
  _ = player.press("1113\r?")
  expect player.watch().contains("guesses miss.")
  expect player.round().game.ground.turns.is_empty()

  _ = player.press(each("?", "\r", " ", "\x1b"))
  expect player.watch().contains("Your turn")
}

test "the rules say that only the final guesses break a tie" {
  var player = Player.new()
  expect player.press("?").contains("final guesses")
}

test "the rules explain watchers on a second page, and both end above the row of keys" {
  var player = Player.new()
  first = player.press("?")
  expect first.contains("their watcher's final")
  expect first.lines()[21].contains("says how.") and first.lines()[22].is_blank()
  expect first.lines()[23].trim() == "→ next page  Enter play  q quit"

  second = player.press(right)
  expect second.words()
    .list()
    .join(" ")
    .contains(
      each(
        "turns at watching you",
        "counts against you.",
        "that child watches your watcher",
        "earns an extra ★",
        "Press l",
        "A ♥ marks that player's hopes",
        "only shown once your bets are locked.",
        "keep their hopes out of the next player's reach.",
      )
    )
  expect second.lines()[22].is_blank() and player.press(left) == first
  expect player.press("{right}\r").contains("Which job") and player.press("?") == first
}

test "in the middle of a game, q asks first, and the game waits" {
  var player = Player.new()
  _ = player.press("1113\rq ")
  expect player.watch().contains("Go home") and not player.session.has_quit()
  expect player.round().game.ground.turns.is_empty()

  _ = player.press(each("n", "\x1b"))
  expect player.watch().contains("Your turn")
  _ = player.press("qy")
  expect player.session.has_quit()
}

test "q quits on a screen of any size" (columns: u8, rows: u8) {
  var player = Player.new()
  player.session.resize((Int(columns), Int(rows)))
  _ = player.press("q")
  expect player.session.has_quit()
}

test "whatever keys you mash, the card that you were shown is the one that goes out" (seed: u16) {
  keys = ["1", "2", "3", "4", "5", "6", up, down, left, right, backspace, " "]
  var player = Player.new(seed), rng = random.new(seed)
  _ = player.press("123")
  for _ in 0..4 {
    var shown = ""
    while not shown.contains("knocks out") { shown = player.press(rng.sample(keys, 3).join("")) }

    promise =
      shown.lines().first_where(line => line.contains("knocks out")) else panic("it's there")
    before = player.round().position().circle.standing
    _ = player.press("\r{skip_chant}")
    after = player.round().position().circle.standing
    for card in before { expect after.has(card) == not promise.contains(card.title) }
    _ = player.press(skip_result + skip_children)
  }

  expect player.press("111").contains("YOUR FORTUNE")
}

// Returns each screen of one turn: on yours the prompt and a preview of every move, and then each
// beat of the chant and its result.
fn screens_of_turn(played: Game) -> List<Frame> {
  var current = Round.new(played), screens = List<Frame>()
  screens.push(screen_of(current))
  if played.ground.to_move == you {
    for target in current.position().reach() {
      current.aim(:clockwise)
      for _ in current.position().ways_to(target) {
        current.try_another_way()
        screens.push(screen_of(current))
      }
    }

    current.confirm()
  }

  while current.stage is :chanting(_, _) {
    screens.push(screen_of(current))
    current.advance()
  }

  screens + [screen_of(current)]
}

fn screen_of(current: Round) -> Frame {
  var state = App.new(1)
  state.open_rules = none
  state.scene = :playing(current)
  draw(state)
}

type Seed = u8 where it < 8

test "no preview, chant or result depends on what the children hope for" (seed: Seed) {
  var other = fixtures.new_game(seed: 2 + seed)
  for (played, move) in fixtures.play_through(fixtures.new_game()) {
    // A child who hopes for something else may well choose another move.
    if played.ground.to_move == you or other.child_move() == move {
      expect screens_of_turn(played).map(screen => screen.runs())
        == screens_of_turn(other).map(screen => screen.runs())
    }

    other.play(move)
  }
}

// Returns all the words on the screen but those that are there to remind you of your hopes: their
// row, their hearts and the end of a preview's warning.
fn without_reminders(screen: Frame) -> List<Text> {
  lines = screen.text().lines()
  (lines[..paint.players_row] + lines[paint.players_row + 1..]).map(line => {
    var words = line.cut_text("each ! card").0.replace("your own ♥", "the")
    for mark in [" ♥ ", "─", "━", "═"] { words = words.replace(mark, "") }
    "{words.trim()}"
  })
}

test "after the same counts, the children say and do the same whatever you hope for" {
  start = fixtures.new_game(first: each(0, 1))
  ground = start.ground

  // Between them, these hope for every card.
  var others = List.filled_by(5, at => {
    hopes = Future {
      job: cards.of_kind(ground.dealt, :job)[at],
      home: cards.of_kind(ground.dealt, :home)[at],
      pet: cards.of_kind(ground.dealt, :pet)[at],
    }

    Game.new(ground, start.playmates, hopes, 1)
  })

  var heard = ""
  for (played, move) in fixtures.play_through(start) {
    said = screens_of_turn(played).map(screen => without_reminders(screen))
    for other in others {
      expect screens_of_turn(other).map(screen => without_reminders(screen)) == said
    }

    heard.add(said.join([]).join(""))

    for edit other in others {
      expect played.ground.to_move == you or Round.new(other).stage == :chanting(move, 0)
      other.play(move)
    }
  }

  expect ["%", "whispers", "I bet"].all(words => heard.contains(words))
}

test "whichever keys you wish with, the children hope for the same cards and make the same moves" {
  counts = "{play_to_bets}111"
  var player = Player.new(), other = Player.new()
  _ = player.press("111{counts}")
  _ = other.press(each("234", "{down}\r{up}\r{up}\r", "5{backspace}43{down}\r") + counts)

  (played, other_played) = (player.round().game, other.round().game)
  expect played.is_over() and played.your_hopes != other_played.your_hopes
  expect played.ground == other_played.ground
  expect player.state.outcomes()[0].hopes[1..] == other.state.outcomes()[0].hopes[1..]
}

test "keys that are mashed during a chant don't change which card goes out" (seed: u16) {
  keys = [
    "1",
    "2",
    "3",
    "4",
    "5",
    "6",
    up,
    down,
    left,
    right,
    backspace,
    "\r",
    "n",
    "??",
    "qn",
    "ll",
  ]
  var player = Player.new(seed), rng = random.new(seed)
  _ = player.press("123")
  for _ in 0..4 {
    shown = cards_after("knocks out", player.press(right.repeat(1 + rng.below(5))))
    before = player.round().position().circle.standing
    var screen = player.press("\r")
    while not screen.contains("Out goes") {
      _ = player.press(rng.sample(keys, 1).join(""))
      player.session.advance(player.session.next_timeout() else panic("a chant goes on by itself"))
      screen = player.press("")
    }

    after = player.round().position().circle.standing
    expect shown.size == 1 and before.filter(card => not after.has(card)) == shown
    expect cards_after("Out goes", screen) == shown
    _ = player.press(skip_result + skip_children)
  }

  expect player.press("111").contains("YOUR FORTUNE")
}

// The real event loop survives a panic, but would leave a game stuck on that step.
test "whatever you press, and whenever, each game reaches its fortune without a panic" (seed: u64) {
  var player = Player.new(seed), rng = random.new(seed), steps = 0
  while player.state.outcomes().size < 2 {
    events = player.session.active_events().filter(event => match event {
      :key(:char('q' | 'Q'), _) => player.state.is_mid_game()
      :key(:char('y' | 'Y'), _) => false
      else => true
    })

    if rng.below(4) == 0 and player.session.next_timeout() is some(pause) {
      player.session.advance(pause)
    } else {
      player.session.send_event(events[rng.below(events.size)])
    }

    _ = player.press("")
    steps += 1
    expect steps < 5000 and not player.session.has_quit()
  }
}

test "while you're betting, q asks first" {
  var player = Player.new(21)
  _ = player.play_counts()
  screen = player.press(each("", "4{down}"))
  expect player.press("q1").contains("Go home") and not player.session.has_quit()
  expect player.press("n") == screen
  expect not player.press("qy").contains("hoped for") and player.session.has_quit()
}

test "with Caps Lock on, you can look back, deal again, keep playing and go home" {
  var player = Player.new(21)
  last_screen = player.play_game("443")
  expect player.press("L").contains("Count 12 of 12") and player.press("L") == last_screen
  expect player.press("N").contains("Which job do you")

  screen = player.press("111")
  expect player.press("Q").contains("Go home") and player.press("N") == screen
  expect not player.session.has_quit()
  _ = player.press("QY")
  expect player.session.has_quit()
}

test "Q quits in a window that's too small" {
  var player = Player.at_opening_rules(21, (40, 10))
  expect player.press("").contains("The circle needs")
  _ = player.press("Q")
  expect player.session.has_quit()
}

test "Ctrl-H takes back a hope or a bet, until the pet is chosen" {
  var player = Player.new(21)
  _ = player.play_counts(hopes: "1{ctrl_h}455")
  expect player.round().game.your_hopes == Future { job: :wizard, home: :caravan, pet: :cat }

  last_screen = player.press("5{ctrl_h}443")
  expect player.round().outcome()?.your_bets == Future { job: :wizard, home: :igloo, pet: :goose }
  expect player.press(ctrl_h) == last_screen
}

test "on every screen, a capital does what its small letter does, and Ctrl-H what Backspace does" {
  to_scene = each(
    "",
    "1{down}",
    "111",
    "111{right}",
    "111{first_move}",
    "111{first_move}{skip_chant}",
    "111{first_move}{skip_count}",
    "111{play_to_bets}4{down}",
    "111{play_to_bets}443",
  )

  var player = Player.new(21)
  _ = player.press(to_scene + each("", "?", "l", "l?", "q"))
  player.session.resize(each((80, 24), (40, 10)))
  _ = player.press("")

  letters = "abcdefghijklmnopqrstuvwxyz".char_list().map(letter => "{letter}")
  for key in letters + [backspace] {
    var one = copy player, other = copy player
    _ = one.press(key)
    _ = other.press(if key == backspace { ctrl_h } else { key.upper_ascii() })
    expect other.session.has_quit() == one.session.has_quit()

    // A small window would hide what the key did.
    one.session.resize((80, 24))
    other.session.resize((80, 24))
    expect other.frame().runs() == one.frame().runs()
  }
}

fn warning_on(screen: Str) -> Text { "{screen.lines()[paint.news_row + 1].trim()}" }

test "a preview warns of what the next child could reach after your move, and not before it" {
  (hopes, at_risk) = each(("455", "Wizard, Caravan, Cat"), ("111", "Pirate"))
  var player = Player.new(21)
  screen = player.press("{hopes}{right}")
  expect cards_after("knocks out", screen) == [:frog]
  expect marked('!', screen)
    == Set.of([Card.astronaut, :caravan, :cat, :boot, :pirate, :spy, :whale, :wizard])
  expect warning_on(screen) == "Then Mina can reach each ! card. Mind your {at_risk}!"
}

// A slow model of a turn, which shares no code with the game's. `standing` runs clockwise from the
// last gap. Returns the place of the card that a chant of these lines knocks out, if any can go.
fn counted_by_hand(standing: [Card], lines: [Phrase]) -> Int? {
  var places = List<Int>()
  for place, card in standing {
    if standing.any(other => other != card and other.kind == card.kind) { places.push(place) }
  }

  for line in lines {
    if line.reverses { places.reverse() }
  }

  if places.is_empty() { return none }
  for _ in 1..lines.sum(line => line.syllables().size) { places.push(places.remove(0)) }
  places[0]
}

// Returns each rhyme that one move can make of these lines. A move takes out at most one phrase and
// puts in at most one.
fn rhymes_one_move_from(lines: [Phrase], phrases: [Phrase]) -> List<List<Phrase>> {
  spares = phrases.filter(phrase => not lines.has(phrase))
  var rhymes = spares.map(spare => lines + [spare])
  for line in lines {
    rest = lines.filter(other => other != line)
    if not rest.is_empty() { rhymes.push(rest) }
    rhymes += spares.map(spare => rest + [spare])
  }

  rhymes
}

// Previews each move that you have, and checks it against the model. Returns the keys for each.
fn Player.check_previews(edit self) -> List<Text> {
  current = @round()
  (standing, lines) = (current.position().circle.standing, current.position().rhyme.lines)
  phrases = lines + current.position().rhyme.spares
  var moves = List<Text>()
  for chanted in rhymes_one_move_from(lines, phrases) {
    out = counted_by_hand(standing, chanted) else panic("it's your turn")
    remaining = standing[out + 1..] + standing[..out]
    reachable = rhymes_one_move_from(chanted, phrases)
      .filter_map(reply => counted_by_hand(remaining, reply))
      .map(place => remaining[place])

    var numbers = ""
    for at, phrase in phrases {
      if chanted.has(phrase) != lines.has(phrase) { numbers.add_int(at + 1) }
    }

    screen = @press(numbers)
    expect marked('!', screen) == Set.of(reachable)

    at_risk = current.game.your_hopes.cards().filter(hope => reachable.has(hope))
    lead = "Then {current.game.playmates[0].title} can reach each ! card"
    expect warning_on(screen)
      == if remaining.size == 3 {
        "It's the last count of the game."
      } else if at_risk.is_empty() {
        "{lead}, but none of your hopes."
      } else {
        "{lead}. Mind your {at_risk.map(hope => hope.title).join(", ")}!"
      }

    // The same numbers put the phrases back.
    expect marked('!', @press(numbers)).is_empty()
    moves.push(numbers)
  }

  moves
}

// You count first in the first game, last in the second and in the middle in the third.
test "every preview marks just what the next child could knock out, and warns of just those hopes" (
  seed: Seed,
) {
  var player = Player.new(seed), rng = random.new(seed)
  for _ in 0..3 {
    _ = player.press(List.filled_by(3, _ => "{1 + rng.below(5)}").join("") + skip_children)
    for _ in 0..4 {
      moves = player.check_previews()
      _ = player.press("{moves[rng.below(moves.size)]}\r{skip_count}{skip_children}")
    }

    expect player.press("111n").contains("Which job do you")
  }
}
