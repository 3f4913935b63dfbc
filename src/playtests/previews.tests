// What you're shown of a move before you count with it.
import random
import ../cards { Card }
import ../helpers/keystrokes { down, play_turn, right, skip_children, skip_count, up }
import ../helpers/player { Player }
import ../helpers/reading { cards_after, detail, headline, marked }
import ../rhyme { Phrase }

// Returns the phrases that have this word after them, which is "in" or "out".
fn phrases_marked(word: Str, screen: Str) -> List<Phrase> {
  // The cards on either side of the rhyme have words of their own.
  entries = screen.lines().map(line => {
    line.pad_end(80).char_list()[20..60].map(letter => "{letter}").join("")
  })

  Phrase.all.filter(phrase => {
    entries.any(entry => entry.contains(phrase.words()) and entry.trim().ends_with(" {word}"))
  })
}

test "a preview says how many ways land on its card, and ↓ and ↑ both go on to the next way" {
  var player = Player.new(21)
  first = player.press("1113")
  expect headline(first) == "This count knocks out the Igloo. There are 3 ways to land there."
  expect first.contains("The rhyme: 9 beats, clockwise")
  expect phrases_marked("out", first) == [] and phrases_marked("in", first) == [:plum_stone]

  second = player.press(down)
  expect phrases_marked("out", second) == [:astronaut] and phrases_marked("in", second) == [:jelly]

  third = player.press(up)
  expect phrases_marked("out", third) == [:astronaut]
  expect phrases_marked("in", third) == [:turn_around]
  expect third.contains("The rhyme: 7 beats, anticlockwise")
  expect player.press(down) == first
}

test "a preview says nothing about ways if there's only one" {
  var player = Player.new(21)
  expect headline(player.press("111{right}")) == "This count knocks out the Frog."
}

test "if you pick the rhyme's only line, you're asked for a spare to swap in" {
  var player = Player.new(21)
  _ = player.press("111{play_turn}")
  expect player.round().position().rhyme.lines == [:tinker_tailor]

  screen = player.press("1")
  expect headline(screen)
    == "Your turn. The rhyme needs at least one line. Pick a spare to swap in."
  expect player.press("\r") == screen
  expect headline(player.press("2")) == "This count knocks out your own ♥ Snail."
}

test "a preview warns of what the next child could reach after your move, and not before it" {
  (hopes, at_risk) = each(("455", "Wizard, Caravan, Cat"), ("111", "Pirate"))
  var player = Player.new(21)
  screen = player.press("{hopes}{right}")
  expect cards_after("knocks out", screen) == [:frog]
  expect marked('!', screen)
    == Set.of([Card.astronaut, :caravan, :cat, :boot, :pirate, :spy, :whale, :wizard])
  expect detail(screen) == "Then Mina can reach each ! card. Mind your {at_risk}!"
}

// A slow model of a turn, which shares no code with the game's. `standing` runs clockwise from the
// last gap. Returns the place of the card that a chant of these lines knocks out, if any can go.
fn counted_by_hand(standing: [Card], lines: [Phrase]) -> Int? {
  var places = List<Int>()
  for place, card in standing {
    if standing.any(other => other != card and other.kind == card.kind) { places.push(place) }
  }

  for line in lines {
    if line.reverses { places.reverse() }
  }

  if places.is_empty() { return none }
  for _ in 1..lines.sum(line => line.syllables().size) { places.push(places.remove(0)) }
  places[0]
}

// Returns each rhyme that one move can make of these lines. A move takes out at most one phrase and
// puts in at most one.
fn rhymes_one_move_from(lines: [Phrase], phrases: [Phrase]) -> List<List<Phrase>> {
  spares = phrases.filter(phrase => not lines.has(phrase))
  var rhymes = spares.map(spare => lines + [spare])
  for line in lines {
    rest = lines.filter(other => other != line)
    if not rest.is_empty() { rhymes.push(rest) }
    rhymes += spares.map(spare => rest + [spare])
  }

  rhymes
}

// Previews each move that you have, and checks it against the model. Returns the keys for each.
fn Player.check_previews(edit self) -> List<Text> {
  current = @round()
  (standing, lines) = (current.position().circle.standing, current.position().rhyme.lines)
  phrases = lines + current.position().rhyme.spares
  var moves = List<Text>()
  for chanted in rhymes_one_move_from(lines, phrases) {
    out = counted_by_hand(standing, chanted) else panic("it's your turn")
    remaining = standing[out + 1..] + standing[..out]
    reachable = rhymes_one_move_from(chanted, phrases)
      .filter_map(reply => counted_by_hand(remaining, reply))
      .map(place => remaining[place])

    var numbers = ""
    for at, phrase in phrases {
      if chanted.has(phrase) != lines.has(phrase) { numbers.add_int(at + 1) }
    }

    screen = @press(numbers)
    expect marked('!', screen) == Set.of(reachable)

    at_risk = current.game.your_hopes.cards().filter(hope => reachable.has(hope))
    lead = "Then {current.game.playmates.first.title} can reach each ! card"
    expect detail(screen)
      == if remaining.size == 3 {
        "It's the last count of the game."
      } else if at_risk.is_empty() {
        "{lead}, but none of your hopes."
      } else {
        "{lead}. Mind your {at_risk.map(hope => hope.title).join(", ")}!"
      }

    // The same numbers put the phrases back.
    expect marked('!', @press(numbers)).is_empty()
    moves.push(numbers)
  }

  moves
}

type Seed = u8 where it < 8

// You count first in the first game, last in the second and in the middle in the third.
test "every preview marks just what the next child could knock out, and warns of just those hopes" (
  seed: Seed,
) {
  var player = Player.new(seed), rng = random.new(seed)
  for _ in 0..3 {
    _ = player.press(List.filled_by(3, _ => "{1 + rng.below(5)}").join("") + skip_children)
    for _ in 0..4 {
      moves = player.check_previews()
      _ = player.press("{moves[rng.below(moves.size)]}\r{skip_count}{skip_children}")
    }

    expect player.press("111n").contains("Which job do you")
  }
}
