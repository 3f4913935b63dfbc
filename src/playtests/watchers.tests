// Who watches whom, and what you're told about it.
import ../helpers/keystrokes { right }
import ../helpers/player { Player }

test "the children take turns at watching you, whoever goes first" {
  var player = Player.new()
  for (first, watcher) in [(0, 1), (1, 2), (2, 1), (0, 2), (1, 1), (2, 2), (0, 1)] {
    _ = player.play_game()
    ground = player.round().game.ground
    expect ground.turns[0].seat == first and ground.watchers.yours == watcher
    _ = player.press("n")
  }
}

test "who watches whom is the same while you choose, during play, as you bet and at the end" {
  (seed, number, watcher, watched) = each(
    (21, 1, "Mina", "Otis"),
    (21, 2, "Otis", "Mina"),
    (24, 1, "Otis", "Mina"),
    (55, 1, "Alfie", "Poppy"),
    (36, 2, "Otis", "Poppy"),
    (54, 2, "Mina", "Alfie"),
    (63, 1, "Poppy", "Otis"),
    (63, 3, "Poppy", "Otis"),
  )

  var player = Player.at_game(u64(seed), number)
  for _ in 0..3 {
    expect player.press("").contains(
      "◉ Your watcher {watcher}'s final guesses break ties and can earn them an extra star."
    )
    expect player.press("").contains("You're watching {watched}")
    _ = player.press("1")
  }

  while player.round().stage is not :over(_) {
    screen = player.press("")
    marked = screen.lines().filter(line => line.contains("◉") or line.contains("watcher"))
    expect marked is [row] and row.starts_with("  ◉ {watcher} (watcher) bets  ")
    expect screen.contains("You're watching {watched}")
    if player.round().stage is :betting(_) { expect screen.contains("did {watched} secretly hope") }
    _ = player.press(match player.round().stage {
      :choosing(_) => if player.round().proposal() is none { right } else { "\r" }
      :betting(_) => "1"
      else => " "
    })
  }

  expect player.press("")
    .contains("{watcher} watched you. You watched {watched}. {watched} watched {watcher}.")
}

test "as you choose your hopes, you're warned of your watcher's extra star as well as a tie" {
  var player = Player.new(21)
  for hope in ["4", "5", "5"] {
    [line] = player.press("").lines().filter(line => line.contains("◉")) else panic("it's one line")
    expect ["Your watcher", "Mina", " tie", "an extra star"].all(words => line.contains(words))
    _ = player.press(hope)
  }

  _ = player.play_counts(hopes: "")
  expect player.press("443").contains("Mina wins!")
  outcome = player.round().outcome() else panic("the game is over")
  expect [0, 1, 2].map(seat => outcome.has_extra_star(seat)) == [true, true, false]
}
