fn small_playground() -> Playground {
  Playground.new([:tinker, :castle, :cat, :tailor, :owl, :spy], Rhyme.new([:backwards]), 2, 1)
}

test "the count follows the rhyme as it is after the move" {
  position = small_playground().position
  expect position.path(:remove(:astronaut)) == [:tinker, :cat, :tailor, :owl]
  expect position.path(:swap(:astronaut, :backwards)) == [:spy, :owl, :tailor, :cat, :tinker, :spy]
}

test "a card is in reach if some move lands on it" {
  position = Position { ..small_playground().position, rhyme: Rhyme.new([]) }
  expect position.reach() == [:tailor, :owl]
}

test "everyone gets four turns, and the cards that nobody knocked out are the fortune" (
  seed: u32,
  first: Seat,
) {
  var rng = random.new(seed)
  var playground = deal(edit rng, first, 1)
  while not playground.position.circle.is_settled() {
    moves = playground.position.rhyme.moves()
    playground.play(moves[rng.below(moves.size)])
  }

  expect playground.turns.map(turn => Int(turn.seat)) == List.filled_by(12, i => (first + i) % 3)
  expect playground.position.reach().is_empty()
  for turn in playground.turns {
    expect turn.before.path(turn.move).last() == turn.knocked_out()
  }

  out = playground.turns.map(turn => turn.knocked_out())
  fortune = playground.position.circle.fortune()
  for card in playground.dealt { expect fortune.has(card) == not out.has(card) }
}
