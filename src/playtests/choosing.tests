// Choosing your hopes and your bets, by number or by an arrow and Enter.
import random
import extra/term_ui as ui
import ../cards { Card, Future, Kind }
import ../helpers/keystrokes { backspace, down, escape, left, play_to_last_result, right, up }
import ../helpers/player { Player }
import ../helpers/reading { cards_in, marked }

// Returns the card that's highlighted, which has to be the same in the list and in the circle.
fn Player.highlighted(edit self) -> Card? {
  lit = ui.highlighted_text(@frame())
  if lit.is_blank() { return none }
  [card] = cards_in(lit) else panic("it's one card: {lit}")
  expect lit.count(card.title) == 2
  card
}

test "you choose a job, a home and a pet, and can go back" {
  var player = Player.new()
  expect player.press("6{backspace}").contains("Which job")
  expect player.press("12").contains("Which pet")
  expect player.press(backspace).contains("Which home")
  expect player.press("{up}\r{down}{down}{down}\r").contains("Your turn")

  played = player.round().game
  expect played.your_hopes == Future {
    job: cards.of_kind(played.ground.dealt, :job)[0],
    home: cards.of_kind(played.ground.dealt, :home)[4],
    pet: cards.of_kind(played.ground.dealt, :pet)[2],
  }
}

test "after the last count you bet, on the cards and with the keys that chose your hopes" {
  var player = Player.new(21)
  screen = player.play_counts()
  expect screen.contains("Which job did Otis secretly hope for?")
  for at, title in ["Pirate", "Spy", "Astronaut", "Wizard", "Baker"] {
    expect screen.contains(" {at + 1}  {title}")
  }

  for name in ["You", "Mina", "Otis"] { expect screen.count("✗ {name}") == 4 }

  expect player.press("641").contains("So far: the Wizard and the Treehouse.")
  expect player.press(backspace).contains("Which home did Otis")
  expect player.press(each("43", "{up}{left}\r{down}{right}{down}\r")).contains("YOUR FORTUNE")
  expect player.round().outcome()?.your_bets == Future { job: :wizard, home: :igloo, pet: :goose }
}

test "only choosing the pet gets you past the bets, and then no key changes them" {
  var player = Player.new(21)
  var screen = player.play_counts()
  for bet in ["4", "4", "3"] {
    expect not screen.contains("FORTUNE") and not screen.contains("hoped for")
    expect player.press(" n") == screen and player.watch() == screen
    screen = player.press(bet)
  }

  locked = player.state.outcomes()
  expect player.press("{backspace}1{up}\r ") == screen
  expect player.press("n").contains("Which job do you") and player.state.outcomes() == locked
}

test "holding Enter to close the opening rules chooses no hope" {
  var player = Player.at_opening_rules(21)
  var screen = player.press("\r".repeat(20))
  expect screen.contains("Which job do you") and marked('♥', screen).is_empty()
  expect player.highlighted() is none

  _ = player.press(down)
  expect player.highlighted() == :pirate
  screen = player.press("\r".repeat(20))
  expect screen.contains("Which home do you") and marked('♥', screen) == Set.of([Card.pirate])
  expect player.highlighted() is none
}

test "holding or tapping Enter as the bets open chooses no bet" {
  between_presses = each(30ms, 200ms)
  var player = Player.new(21)
  var screen = player.press("111{play_to_last_result}")
  expect screen.contains("Out goes") and player.round().game.is_over()
  for _ in 0..100 {
    player.session.advance(between_presses)
    screen = player.press("\r")
  }

  expect screen.contains("Which job did Otis") and not screen.contains("So far")
  expect player.highlighted() is none
  for card in [Card.baker, :wizard] {
    _ = player.press(up)
    expect player.highlighted() == card
  }

  expect player.press("\r{down.repeat(4)}\r{right.repeat(3)}\r").contains("You win!")
  expect player.round().outcome()?.your_bets == Future { job: :wizard, home: :igloo, pet: :goose }
}

test "a highlight outlasts looking back and the rules, but not taking the bet back" {
  var player = Player.new(21)
  _ = player.play_counts()
  for keys in ["{down}{down}", "ll", "?{escape}"] {
    _ = player.press(keys)
    expect player.highlighted() == :spy
  }

  expect player.press("\r").contains("So far: the Spy.")
  screen = player.press(backspace)
  expect screen.contains("Which job did Otis") and player.highlighted() is none
  expect player.press("\r") == screen
}

test "keys don't move the highlight behind the question about quitting, or in a small window" {
  var player = Player.new(21)
  _ = player.play_counts()
  _ = player.press(each("", up))
  card = player.highlighted()
  _ = player.press("q{down}\rn")
  player.session.resize((40, 10))
  _ = player.press("{down}\r")
  player.session.resize((80, 24))
  expect player.press("").contains("Which job did") and player.highlighted() == card
}

// Answers the three questions by keys at random, beside a model of what each key should do. Returns
// the cards that the model chose.
fn Player.choose_at_random(edit self, dealt: [Card], edit rng: random.Rng) -> List<Card> {
  var keys: List<Text> = ["\r", "\r", "\r", up, down, left, right, backspace]
  keys += ["{1 + rng.below(5)}", "6", " ", "n", "ll", "??", "?{right}{down}1\r"]
  var chosen = List<Card>(), lit: Int? = none
  while Kind.all.get(chosen.size) is some(kind) {
    offered = dealt.filter(card => card.kind == kind)
    expect @press("").contains("Which {kind.name} d")
    expect @highlighted() == lit.map(at => offered[at])

    key = keys[rng.below(keys.size)]
    _ = @press(key)
    answer: Int? = if key == "\r" { lit } else { key.to_int().map(number => number - 1) }
    if answer is some(at) and at < 5 {
      chosen.push(offered[at])
      lit = none
    } else if key == backspace {
      _ = chosen.pop()
      lit = none
    } else if key == down or key == right {
      lit = if lit is some(at) and at < 4 { at + 1 } else { 0 }
    } else if key == up or key == left {
      lit = if lit is some(at) and at > 0 { at - 1 } else { 4 }
    }
  }

  chosen
}

test "a hope or a bet is only ever a card that you chose by its number, or by an arrow and Enter" (
  seed: u16,
) {
  var player = Player.new(seed), rng = random.new(seed)
  for _ in 0..2 {
    :wishing(wished) = player.state.scene else panic("a game starts with a wish")
    dealt = copy wished.ground.dealt
    hopes = player.choose_at_random(dealt, edit rng)
    expect player.round().game.your_hopes.cards() == hopes

    _ = player.play_counts(hopes: "")
    bets = player.choose_at_random(dealt, edit rng)
    expect player.round().outcome()?.your_bets.cards() == bets
    _ = player.press("\rn")
  }
}
