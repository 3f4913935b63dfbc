import random
import ./helpers/fixtures
import ./rhyme { Rhyme }
import ./seating { ByChild }

test "nobody has a guess before the first count" {
  expect guesses(fixtures.ground(), ByChild(:mina, :alfie)).is_empty()
}

test "both children name the job that you spared, and guess nothing of those who haven't counted" {
  var ground =
    Playground.new([:tinker, :castle, :tailor, :spy, :boot, :owl, :cat], Rhyme.new([]), 0, 1)
  expect ground.position.reach() == [:tailor, :spy]
  ground.play(:remove(:astronaut))
  jobs = guesses(ground, ByChild(:mina, :otis)).filter(guess => guess.card.kind is :job)
  expect jobs.map(guess => guess.guesser) == [1, 2]
  expect jobs.all(guess => guess.about == 0 and guess.card == :tailor and guess.percent > 50)
}

test "the guesses about a player change only when that player counts" (seed: u16) {
  var rng = random.new(seed)
  var ground = playground.deal(edit rng, 0, 1)
  playmates = rng.sample(children.Child.all, 2)
  var said = List<Guess>()
  while not ground.position.circle.is_settled() {
    mover = ground.to_move
    moves = ground.position.rhyme.moves()
    ground.play(moves[rng.below(moves.size)])
    latest = guesses(ground, ByChild(playmates[0], playmates[1]))
    expect latest.filter(guess => guess.about != mover)
      == said.filter(guess => guess.about != mover)
    said = latest
  }
}

test "a seat's guesses are those of the child who sits there, whoever the other is" {
  var ground = fixtures.ground()
  while not ground.position.circle.is_settled() { ground.play(ground.position.rhyme.moves()[0]) }

  playmates = ByChild(each(children.Child.all), each(children.Child.all))
  for seat in child_seats {
    child = playmates.at(seat)
    theirs = guesses(ground, playmates).filter(guess => guess.guesser == seat)
    expect theirs.size > 0
    expect theirs == guesses(ground, ByChild(child, child)).filter(guess => guess.guesser == seat)
  }
}
