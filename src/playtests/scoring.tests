// Secrets, stars, winners and the tally of wins, as the ending shows them.
import ../cards { Card, Future }
import ../helpers/keystrokes { backspace, first_move, play_turn }
import ../helpers/player { Player }
import ../helpers/reading { hoped_for }
import ../seating { you }

// Returns this player's stars and secrets, in the game that has just ended.
fn Player.score(self, name: Str) -> (Size, Size) {
  outcome = @round().outcome() else panic("the game isn't over")
  seat = @round().sight().names().find(name) else panic("{name} isn't playing")
  (outcome.stars(seat), outcome.secrets_kept(seat))
}

// Returns those of your hopes that this child names now.
fn Player.named_by(self, name: Str) -> List<Card> {
  current = @round()
  names = current.sight().names()
  theirs = current.guesses.filter(guess => names[guess.guesser] == name and guess.about == you)
  theirs.map(guess => guess.card).filter(card => current.game.your_hopes.has(card))
}

test "a hope that only the other child names is still a secret" {
  var player = Player.at_game(21, 1)
  screen = player.play_game("413")
  expect player.named_by("Otis") == [:treehouse] and player.named_by("Mina") == []
  expect hoped_for("You", screen) == "★ (Pirate) ✗ (Treehouse) ✗ (Snail) 1 win"
  expect player.score("You") == (1, 3) and player.score("Mina") == (1, 3)
  expect screen.contains("You and Mina share the win!")
}

test "a hope that your watcher names and then drops is a secret" {
  var player = Player.at_game(24, 1), named = Set<Card>()
  _ = player.press("111")
  for _ in 0..4 {
    _ = player.press(play_turn)
    named.extend(player.named_by("Otis"))
  }

  screen = player.press("111")
  expect named.has(:baker) and named.has(:lighthouse)
  expect player.named_by("Otis") == [] and player.named_by("Mina") == [:whale]
  expect player.score("You") == (3, 3) and player.score("Mina") == (3, 0)
  expect screen.contains("You win, by keeping more secrets!")
}

test "your watcher can name a hope that's out" {
  var player = Player.at_game(55, 1)
  screen = player.play_game("112")
  expect player.named_by("Alfie") == [:tailor] and hoped_for("You", screen).contains("✗ Tailor")
  expect player.score("You") == (1, 2) and player.score("Poppy") == (1, 3)
  expect screen.contains("Poppy wins, by keeping more secrets!")
}

test "when both children name hopes of yours, you lose only those that your watcher names" {
  var player = Player.at_game(36, 2)
  screen = player.play_game()
  expect player.named_by("Otis") == [:goose] and player.named_by("Poppy") == [:treehouse, :goose]
  for shown in ["(Pirate)", "(Treehouse)", " Goose "] {
    expect hoped_for("You", screen).contains(shown)
  }

  expect player.score("You") == (2, 2) and player.score("Poppy") == (2, 2)
  expect screen.contains("You and Poppy share the win!")
}

test "in the second game, the other child's guesses count against you" {
  var player = Player.at_game(54, 2)
  screen = player.play_game()
  expect player.named_by("Mina") == [:goose] and player.named_by("Alfie") == []
  expect player.score("You") == (1, 2) and player.score("Mina") == (1, 3)
  expect screen.contains("Mina wins, by keeping more secrets!")
}

test "your watcher's guesses about the child that you watch don't count" {
  var player = Player.new(21)
  screen = player.play_game("111")
  whispered = player.round().guesses.filter(guess => guess.about == 2).map(guess => guess.card)
  expect whispered.has(:wizard) and whispered.has(:goose)
  expect hoped_for("Otis", screen) == "✗ (Wizard) ✗ (Igloo) ★ (Goose) 1 win"
  expect screen.contains("You all share the win!")
}

test "three right bets leave the child no secrets, and earn you an extra star" {
  var player = Player.new(21)
  screen = player.play_game("41{backspace}43")
  expect hoped_for("Otis", screen) == "✗ Wizard ✗ Igloo ★ Goose 0 wins"
  expect ["You", "Mina", "Otis"].map(name => player.score(name).0) == [2, 1, 1]
  expect screen.contains("You win!")
}

test "two right bets earn no extra star" {
  var player = Player.new(21)
  screen = player.play_game("441")
  expect hoped_for("Otis", screen) == "✗ Wizard ✗ Igloo ★ (Goose) 0 wins"
  expect player.score("You") == (1, 3) and screen.contains("You and Mina share the win!")
}

test "your watcher earns an extra star for naming all three of your hopes" {
  var player = Player.new(21)
  _ = player.play_counts(hopes: "455")
  screen = player.press("443")
  expect player.named_by("Mina") == [:wizard, :caravan, :cat]
  expect player.score("You").0 == 1 and player.score("Mina").0 == 2
  expect screen.contains("Mina wins!")
}

test "the child that you watch earns an extra star for naming all three of your watcher's hopes" {
  var player = Player.new(24)
  screen = player.play_game("112")
  expect player.round().outcome()?.your_bets
    == Future { job: :baker, home: :lighthouse, pet: :dragon }
  expect hoped_for("Mina", screen).contains("(Whale)")
  expect player.score("You") == (2, 3) and player.score("Mina") == (3, 1)
  expect screen.contains("Mina wins!")
}

test "a finished game keeps its winners when the watcher changes" {
  var player = Player.at_game(21, 2, "413")
  screen = player.play_game()
  expect player.named_by("Mina").has(:whale) and not player.named_by("Otis").has(:whale)
  expect hoped_for("You", screen).contains("(Whale)") and screen.contains("Otis wins!")
  for name in ["You", "Mina", "Otis"] { expect hoped_for(name, screen).ends_with(" 1 win") }
}

test "in the third game, your first watcher is back" {
  var player = Player.at_game(63, 3, "411")
  screen = player.play_game()
  expect player.named_by("Otis") == [:caravan] and player.named_by("Poppy") == []
  expect player.score("You") == (1, 3) and player.score("Poppy") == (1, 3)
  expect screen.contains("You and Poppy share the win!")
  for (name, tally) in [("You", " 1 win"), ("Poppy", " 2 wins"), ("Otis", " 1 win")] {
    expect hoped_for(name, screen).ends_with(tally)
  }
}

test "the tally goes by each game's own bets" {
  var player = Player.at_game(21, 2, "443")
  var screen = player.play_game("111")
  expect player.score("Mina").1 == 2 and hoped_for("Mina", screen).contains(" Baker ")
  expect screen.contains("Otis wins!")

  _ = player.press("n")
  screen = player.play_game("351")
  expect player.score("You").0 == 2 and player.score("Otis") == (2, 0)
  expect screen.contains("You win, by keeping more secrets!")
  for (name, tally) in [("You", " 2 wins"), ("Mina", " 0 wins"), ("Otis", " 1 win")] {
    expect hoped_for(name, screen).ends_with(tally)
  }
}

test "the fortune names the survivors, and the next game starts with the next player" {
  var player = Player.new()
  for first in [0, 1, 2, 0] {
    _ = player.press("111")
    for _ in 0..4 {
      expect player.watch().contains("Your turn")
      expect not player.press("n{first_move}").contains("hoped for")
    }

    expect player.watch().contains("Which job did")
    screen = player.press("111")
    ground = player.round().game.ground
    expect ground.turns[0].seat == first
    paper = screen.lines().filter(line => line.contains("║")).join("")
    for card in Card.all {
      expect paper.contains(card.title) == ground.position.circle.standing.has(card)
    }

    wins = player.state.outcomes().count(outcome => outcome.winners().has(0))
    expect screen.lines().any(line => line.contains("You hoped") and line.contains(" {wins} win"))
    expect player.press(" \r1") == screen
    expect player.press("n").contains("Which job")
  }

  expect player.state.outcomes().size == 4
}
