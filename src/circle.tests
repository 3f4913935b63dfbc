fn clockwise(beats: Beats) -> Count { Count { beats, direction: :clockwise } }
fn anticlockwise(beats: Beats) -> Count { Count { beats, direction: :anticlockwise } }

// The castle is the only home.
fn small_circle() -> Circle { Circle.new([:tinker, :castle, :cat, :tailor, :owl, :spy]) }

test "a count starts beside the gap, on the side that it's heading for" {
  expect small_circle().landing(clockwise(1)) == :tinker
  expect small_circle().landing(anticlockwise(1)) == :spy
}

test "a count skips the last of a kind, and goes round as often as it needs to" {
  expect small_circle().landing(clockwise(each(2, 7, 502))) == :cat
  expect small_circle().landing(anticlockwise(5)) == :tinker
}

test "the next count starts where a card went out" {
  next = small_circle().after(clockwise(3))
  expect next.standing == [:owl, :spy, :tinker, :castle, :cat]
}

test "a deal has five different cards of each kind" (seed: u32) {
  var rng = random.new(seed)
  dealt = deal(edit rng)
  expect Set.of(dealt).size == 15
  for kind in Kind.all { expect cards.of_kind(dealt, kind).size == 5 }
}

// Counts as a child would, moving a finger from place to place, and returns where it stops.
fn hop(places: [Card?], start: Int, count: Count) -> Int {
  var finger = start, said = 0
  while said < count.beats {
    finger = (finger + if count.direction is :clockwise { 1 } else { -1 }).floor_mod(places.size)
    card = places[finger] else continue
    if places.count(other => other?.kind == card.kind) > 1 { said += 1 }
  }

  finger
}

test "a whole game of counts matches a finger that hops round the circle" (seed: u32) {
  var rng = random.new(seed)
  dealt = deal(edit rng)
  var circle = Circle.new(dealt), places: List<Card?> = dealt.map(card => some(card))
  var finger: Int? = none
  for _ in 0..12 {
    expect not circle.is_settled()
    count = Count { beats: rng.between(1, 40), direction: Direction.all[rng.below(2)] }
    stop = hop(places, finger else (if count.direction is :clockwise { -1 } else { 0 }), count)
    expect places[stop] == circle.landing(count)
    circle = circle.after(count)
    places[stop] = none
    finger = stop
  }

  expect circle.is_settled()
  expect Set.of(circle.standing) == Set.of(places.filter_map(place => place))
}
