// What each count was played for: the hopes that are shown, or kept secret, as you look back.
import ../cards { Card }
import ../helpers/keystrokes { escape, first_move, left, play_turn, skip_chant, up }
import ../helpers/player { Player }
import ../helpers/reading { cards_after, cards_in, headline, hoped_for, marked }
import ../seating { you }

// Returns the line that's about the hopes of this count's player.
fn hopes_line(screen: Str) -> Text {
  [line] = screen.lines().filter(line => line.contains(" hopes")) else panic("there's one line")
  "{line.trim()}"
}

// Returns the marks that this card has.
fn marks_on(card: Card, screen: Str) -> Text {
  "♥◆!".char_list().filter(mark => marked(mark, screen).has(card)).map(mark => "{mark}").join("")
}

test "from the ending, each count shows its player's hopes, and how it left them" {
  var player = Player.new(21)
  last_screen = player.play_game("443")

  last = player.press("l")
  expect last.contains("Count 12 of 12")
  expect hopes_line(last) == "♥ Otis's hopes: Wizard gone, Igloo gone, Goose safe"
  expect marked('♥', last) == Set.of([Card.goose]) and not marked('✗', last, 1).has(:pirate)

  sixth = player.press("{up}{up}")
  expect sixth.contains("Count 6 of 12")
  expect hopes_line(sixth) == "♥ Otis's hopes: Wizard in reach, Igloo in reach, Goose safe"
  expect [Card.wizard, :igloo, :goose].map(hope => marks_on(hope, sixth)) == ["♥◆!", "♥◆!", "♥◆"]

  third = player.press(up)
  expect third.contains("Count 3 of 12")
  expect hopes_line(third) == "♥ Otis's hopes: Wizard sheltered, Igloo in reach, Goose in reach"
  expect [Card.wizard, :igloo, :goose].map(hope => marks_on(hope, third)) == ["♥◆", "♥!", "♥!"]

  second = player.press(left)
  expect second.contains("Count 2 of 12")
  expect hopes_line(second)
    == "♥ Mina's hopes: Astronaut in reach, Igloo sheltered, Goose sheltered"
  expect marked('♥', second) == Set.of([Card.astronaut, :igloo, :goose])
  expect player.press(escape) == last_screen and last_screen.contains("You win!")
}

test "in play, your own counts show your hopes" {
  var player = Player.new(21)
  result = player.press("111{play_turn}{first_move}{skip_chant}")
  expect cards_after("Out goes", result) == [:snail]

  fourth = player.press("l")
  expect fourth.contains("Count 4 of 4")
  expect hopes_line(fourth) == "♥ Your hopes: Pirate in reach, Treehouse sheltered, Snail gone"
  expect marks_on(:pirate, fourth) == "♥◆!" and marks_on(:treehouse, fourth) == "♥◆"
  expect marked('♥', fourth) == Set.of([Card.pirate, :treehouse])

  first = player.press(up)
  expect hopes_line(first) == "♥ Your hopes: Pirate in reach, Treehouse sheltered, Snail sheltered"
  expect marked('♥', first) == Set.of([Card.pirate, :treehouse, :snail])
  expect player.press("l") == result
}

test "with other hopes, the same counts show those instead" {
  var player = Player.new(21)
  hopes = Set.of([Card.wizard, :caravan, :cat])
  fourth = player.press("455{play_turn}{first_move}{skip_chant}l")
  expect fourth.contains("Count 4 of 4") and fourth.contains("The Snail went out.")
  expect hopes_line(fourth) == "♥ Your hopes: Wizard sheltered, Caravan sheltered, Cat sheltered"

  first = player.press(up)
  expect hopes_line(first) == "♥ Your hopes: Wizard in reach, Caravan in reach, Cat in reach"
  expect marked('♥', fourth) == hopes and marked('♥', first) == hopes
}

test "the second game's counts show the hopes from that game" {
  var player = Player.at_game(21, 2)
  _ = player.play_game()
  last = player.press("l")
  expect last.contains("Count 12 of 12") and marked('♥', last).is_empty()
  expect hopes_line(last) == "♥ Your hopes: Baker gone, Treehouse gone, Whale gone"
  expect hopes_line(player.press(left)) == "♥ Otis's hopes: Spy in reach, Castle safe, Snail safe"

  first = player.press(left.repeat(10))
  expect first.contains("Count 1 of 12")
  expect hopes_line(first)
    == "♥ Mina's hopes: Baker sheltered, Submarine sheltered, Snail sheltered"
}

test "a child's counts show no hopes until your bets are locked, even after an earlier game" {
  var player = Player.at_game(21, each(1, 2))
  _ = player.press("111")
  while player.round().stage is not :over(_) {
    current = player.round()
    var screen = player.press("l")
    for turn in reverse current.game.ground.turns {
      if turn.seat != you {
        name = current.sight().names()[turn.seat]
        expect hopes_line(screen) == "{name}'s hopes are secret until your bets are locked."
      }

      expect screen.contains("♥") == (turn.seat == you)
      screen = player.press(left)
    }

    _ = player.press(
      "l" + match current.stage {
        :choosing(_) => first_move
        :betting(_) => "1"
        else => " "
      }
    )
  }
}

test "in any deal, the line of hopes agrees with the circle above it and with the ending" (
  seed: u16,
) {
  var player = Player.new(seed)
  last_screen = player.play_game()
  var screen = player.press("l")
  for _ in 0..12 {
    name = "{headline(screen).cut(' ').0}"
    row = hoped_for(name, last_screen)
    hopes = cards_in(row)
    out = marked('✗', screen, 1)
    fates = hopes.map(hope => {
      if out.has(hope) { return "{hope.title} gone" }
      if marked('═', screen).has(hope) { return "{hope.title} safe" }
      if marked('!', screen).has(hope) { "{hope.title} in reach" } else { "{hope.title} sheltered" }
    })

    whose = if name == "You" { "Your" } else { "{name}'s" }
    expect hopes_line(screen) == "♥ {whose} hopes: {fates.join(", ")}"
    expect marked('♥', screen) == Set.of(hopes).difference(out)
    screen = player.press(left)
  }

  expect player.press("l") == last_screen
}
