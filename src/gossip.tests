import ./fixtures
import ./rhyme { Rhyme }

test "nobody has a guess before the first count" {
  expect guesses(fixtures.ground(), [:mina, :alfie]).is_empty()
}

test "both children name the job that you spared, and guess nothing of those who haven't counted" {
  var ground =
    Playground.new([:tinker, :castle, :tailor, :spy, :boot, :owl, :cat], Rhyme.new([]), 0)
  expect ground.position.reach() == [:tailor, :spy]
  ground.play(:remove(:astronaut))
  jobs = guesses(ground, [:mina, :otis]).filter(guess => guess.card.kind is :job)
  expect jobs.map(guess => guess.guesser) == [1, 2]
  expect jobs.all(guess => guess.about == 0 and guess.card == :tailor and guess.percent > 50)
}
