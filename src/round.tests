import ./cards
import ./helpers/fixtures

fn after_picking(numbers: [Int]) -> Round {
  var round = Round.new(fixtures.new_game())
  for number in numbers { round.pick(number) }
  round
}

test "a line is picked to remove it, a spare to add it, and one of each to swap them" {
  expect after_picking([2]).proposal() == :remove(:astronaut)
  expect after_picking([3]).proposal() == :add(:pop)
  expect after_picking([3, 1]).proposal() == :swap(:tinker_tailor, :pop)
  expect after_picking([3, 1, 4, 2]).proposal() == :swap(:astronaut, :jelly)
  expect after_picking([3, 3]).proposal() is none
  expect after_picking([0, 7]).proposal() is none
}

test "your turn waits until you've confirmed a move" {
  var round = after_picking([])
  round.confirm()
  round.pick(3)
  round.skip()
  expect round.stage is :choosing(_) and round.pause() is none
}

test "aiming visits each card in reach, in order round the circle" {
  direction = each(Direction.all)
  var round = after_picking([]), visited = List<cards.Card>()
  reach = round.position().reach()
  for _ in 0..2 * reach.size {
    round.aim(direction)
    visited.push(round.position().landing(round.proposal() else panic("nothing is proposed")))
  }

  if direction is :anticlockwise { visited.reverse() }
  expect visited == reach + reach
}

test "another way lands on the same card" {
  var round = after_picking([2])
  round.try_another_way()
  expect round.proposal() == :swap(:tinker_tailor, :pop)
  round.try_another_way()
  expect round.proposal() == :remove(:astronaut)
}

test "a card goes out only after every beat, and then the next child moves" {
  var round = after_picking([2])
  round.confirm()
  for beat in 1..=4 {
    round.pick(1)
    round.aim(:clockwise)
    expect round.stage == :chanting(:remove(:astronaut), beat)
    expect round.game.ground.turns.is_empty()
    round.advance()
  }

  expect round.stage is :counted(turn) and turn.knocked_out() == :tailor
  round.advance()
  expect round.stage == :chanting(round.game.child_move(), 0)
}

test "the only line can't be proposed for removal, but can be swapped" {
  var game = fixtures.new_game(first: 2)
  game.play(:remove(:astronaut))
  var round = Round.new(game)
  round.pick(1)
  round.confirm()
  expect round.proposal() is none and round.stage is :choosing(_)
  round.pick(2)
  expect round.proposal() == :swap(:tinker_tailor, :pop)
}

test "the children hope, move and guess the same whichever of them is watching you" (seed: u64) {
  var one = Round.new(fixtures.new_game(seed: seed, your_watcher: 1))
  var other = Round.new(fixtures.new_game(seed: seed, your_watcher: 2))
  while one.stage is not :over(_) {
    for event in [Event.aim(:clockwise), :confirm, :skip, :bet(:pick(1))] {
      one = one.after(event)
      other = other.after(event)
      expect one.stage == other.stage and one.guesses == other.guesses
    }
  }

  expect one.outcome()?.hopes == other.outcome()?.hopes
}
