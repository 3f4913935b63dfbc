fn opening() -> Rhyme { Rhyme.new([:pop, :turn_around, :backwards]) }

test "a phrase is chanted in as many beats as it counts for" {
  phrase = each(Phrase.all)
  expect phrase.syllables().size == phrase.beats
}

expect Phrase.tinker_tailor.words() == "tinker, tailor"

test "adding, removing and swapping change the length" {
  expect opening().count() == Count { beats: 7, direction: :clockwise }
  expect opening().after(:add(:pop)).count().beats == 8
  expect opening().after(:remove(:astronaut)).count().beats == 4
  swapped = opening().after(:swap(:tinker_tailor, :pop))
  expect swapped.lines == [:pop, :astronaut] and swapped.count().beats == 4
  expect swapped.spares == [:tinker_tailor, :turn_around, :backwards]
}

test "one reversing phrase turns the count round, and a second turns it back" {
  once = opening().after(:add(:turn_around))
  expect once.count() == Count { beats: 10, direction: :anticlockwise }
  expect once.after(:add(:backwards)).count() == Count { beats: 12, direction: :clockwise }
}

test "the last line can be swapped, but not removed" {
  short = opening().after(:remove(:astronaut))
  expect short.allows(:swap(:tinker_tailor, :pop))
  expect not short.allows(:remove(:tinker_tailor))
}

test "every move that's allowed is listed, once" (seed: u32) {
  var rng = random.new(seed)
  var rhyme = deal(edit rng)
  for _ in 0..12 {
    phrases = rhyme.lines + rhyme.spares
    expect Set.of(phrases).size == 6
    moves = rhyme.moves()
    for first in phrases {
      swaps = phrases.map(second => Move.swap(first, second))
      for move in swaps + [Move.add(first), Move.remove(first)] {
        expect moves.count(listed => listed == move) == Int(rhyme.allows(move))
      }
    }

    rhyme = rhyme.after(moves[rng.below(moves.size)])
  }
}
