// Stepping back through the counts, and returning to the game as you left it.
import ../cards { Card }
import ../helpers/keystrokes {
  backspace, down, escape, first_move, left, right, skip_chant, skip_count, skip_result, up,
}
import ../helpers/player { Player }
import ../helpers/reading { cards_after, marked }

test "you can look back with your bets half picked" {
  var player = Player.new(21)
  _ = player.play_counts()
  asking = player.press("4")

  last = player.press("l")
  for words in [
    "Count 12 of 12",
    "Otis removed “jelly on a plate”",
    "11 beats, clockwise",
    "The Treehouse went out.",
  ] {
    expect last.contains(words)
  }

  expect marked('◆', last) == Set.of([Card.submarine]) and marked('!', last).is_empty()
  expect player.press(right) == last and player.press(down) == last

  sixth = player.press("{up}{up}")
  for words in [
    "Count 6 of 12",
    "Otis swapped “plum stone” for “back the way we came”",
    "9 beats, anticlockwise",
    "The Cat went out.",
    "◆ spared",
    "! left in reach",
  ] {
    expect sixth.contains(words)
  }

  both: List<Card> = [:caravan, :igloo, :pirate, :submarine, :treehouse, :wizard]
  expect marked('✗', sixth, 1) == Set.of([Card.cat, :frog, :whale, :baker, :snail, :spy])
  expect marked('◆', sixth) == Set.of(both + [:goose])
  expect marked('!', sixth) == Set.of(both + [:astronaut, :boot])
  expect player.press("1\r n{backspace}") == sixth

  expect player.press(escape) == asking and asking.contains("Which home")
  expect player.press("43").contains("You win!")
}

test "looking back keeps a chant on its beat, and a move picked" {
  var player = Player.new(21)
  first_turn = player.press("111")
  expect player.press("l") == first_turn and not first_turn.contains("look back")

  _ = player.press(first_move + skip_count)
  while player.round().stage is not :chanting(_, 2) { _ = player.wait() }

  chanting = player.press("")
  first = player.press("l")
  for words in [
    "Count 1 of 1",
    "You removed “tinker, tailor”",
    "3 beats, clockwise",
    "The Frog went out.",
  ] {
    expect first.contains(words)
  }

  for key in [left, right, up, down] { expect player.press(key) == first }
  player.session.advance(1h)
  expect player.watch() == first and player.press("l") == chanting
  expect player.watch().contains("Your turn")
  expect player.round().game.ground.turns[1].knocked_out() == :whale

  preview = player.press(right)
  expect cards_after("knocks out", preview) == [:snail] and preview.contains("l look back")
  expect player.press("l").contains("Count 3 of 3") and player.press(left).contains("Count 2 of 3")
  expect player.press("l") == preview
  expect cards_after("Out goes", player.press("\r{skip_chant}")) == [:snail]
}

test "? and q work as usual while you look back" {
  var player = Player.new(21)
  _ = player.play_counts()
  screen = player.press("l{left}")
  expect player.press("?l{left}").contains("Bluff") and player.press(each("?", escape)) == screen
  expect player.press("ql{left}").contains("Go home") and player.press(each("n", escape)) == screen

  expect player.press("l443l").contains("Count 12 of 12") and not player.session.has_quit()
  _ = player.press("q")
  expect player.session.has_quit()
}

test "you can look back from the ending, but not at an earlier game" {
  var player = Player.new(21)
  last_screen = player.play_game()
  expect player.press("ln{up}{left}{down}").contains("Count 11 of 12")
  expect player.press(down).contains("Count 11 of 12") and player.press("l") == last_screen
  for keys in ["n", "111"] {
    screen = player.press(keys)
    expect player.press("l") == screen
  }
}

fn without_number(screen: Str) -> List<Text> {
  (before, some(after)) = screen.cut_text("Count ") else panic("a count has a number")
  (before.words().list() + after.words().list()[3..]).map(word => "{word}")
}

test "each count looks as it did when it had just finished, with what was in reach then" (
  seed: u16,
) {
  var player = Player.new(seed), fresh = List<Text>()
  _ = player.press("111")
  for number in 1..=12 {
    is_yours = number % 3 == 1
    var previewed = Set<Card>()
    if is_yours {
      for _ in 0..15 {
        previewed.extend(cards_after("knocks out", player.press(right)))
      }
    }

    out = cards_after("Out goes", player.press("\r{skip_chant}"))
    screen = player.press("l")
    expect screen.contains("The {out[0].title} went out.") and marked('✗', screen, 1).size == number
    if is_yours {
      expect marked('◆', screen) == previewed.difference(Set.of(out))
      expect number == 1 or marked('!', fresh[number - 2]) == previewed
    }

    fresh.push(screen)
    _ = player.press("l{skip_result}")
  }

  var screen = player.press("l")
  for at, then in reverse fresh {
    expect screen.contains("Count {at + 1} of 12")
    expect without_number(screen) == without_number(then)
    screen = player.press(left)
  }
}
