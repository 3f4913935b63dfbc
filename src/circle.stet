// The circle of cards, and how a count goes round it.
part lemmas/circle

import random { Rng }
import ./cards { Card, Future, Kind }

const cards_per_kind = 5

pub type Direction = clockwise | anticlockwise
pub type Beats = Int where it >= 1
pub data Count { beats: Beats, direction: Direction }

// `standing` has the cards that aren't out. It runs clockwise from the gap where the next count
// starts, so a clockwise count begins on its first card, and an anticlockwise one on its last.
pub type Circle { pub readonly standing: List<Card> }
  // No kind is ever wiped out.
  claim every kind in Kind.all { @standing.count(card => card.kind == kind) >= 1 }
  // No card is there twice, so each has one place.
  claim @standing.all_distinct(card => card)

// Returns the cards for one game, in the order that they're laid out.
pub fn deal(edit rng: Rng) -> List<Card> {
  // There are five of each kind, and no card is there twice.
  claim result.size == 15
  claim every kind in Kind.all { result.count(card => card.kind == kind) == 5 }
  claim result.all_distinct(card => card)

  var dealt = draw(edit rng, :job) + draw(edit rng, :home) + draw(edit rng, :pet)
  rng.shuffle(edit dealt)
  dealt
}

fn draw(edit rng: Rng, kind: Kind) -> List<Card> {
  claim result.size == 5 and result.all_distinct(card => card)
  claim every card in result { card.kind == kind }

  pile = cards.of_kind(Card.all, kind)
  prove pile.all_distinct(card => card)
  rng.sample(pile, cards_per_kind)
}

pub fn Circle.new(dealt: [Card]) -> Circle {
  require every kind in Kind.all { dealt.count(card => card.kind == kind) >= 1 }
  require every i in 0..dealt.size {
    every j in 0..i { dealt[i] != dealt[j] }
  }

  claim result.standing == dealt

  Circle { standing: copy dealt }
}

// Returns whether this card is the last survivor of its kind.
pub fn Circle.is_safe(self, card: Card) -> Bool {
  @standing.has(card) and @standing.count(other => other.kind == card.kind) == 1
}

// Returns the cards that a count touches, clockwise.
pub fn Circle.counted(self) -> List<Card> { @standing.filter(card => not @is_safe(card)) }

pub fn Circle.is_settled(self) -> Bool {
  // The counting stops when there's exactly one card of each kind, and no sooner.
  claim result == every kind in Kind.all { @standing.count(card => card.kind == kind) == 1 }

  @counted().is_empty()
}

// Returns how many beats it takes to pass these cards, when the last of a kind is skipped.
spec fn Circle.beats_over(self, passed: [Card]) -> Int {
  passed.count(card => @standing.count(other => other.kind == card.kind) >= 2)
}

// Returns the card that the count's last beat falls on.
pub fn Circle.landing(self, count: Count) -> Card {
  require not @is_settled()

  // It's never a card that's out, or the last of its kind.
  claim @standing.has(result)
  claim @standing.count(card => card.kind == result.kind) >= 2

  // The beats before the last go round in whole laps, and then over each card between the gap and
  // this one.
  claim every at, card in @standing {
    passed = if count.direction is :clockwise { @standing[..at] } else { @standing[at + 1..] }
    if card == result {
      (count.beats - 1) % @beats_over(@standing) == @beats_over(passed)
    }
  }

  proof place_among_counted(self)
  counted = @counted()
  steps = (count.beats - 1) % counted.size
  match count.direction {
    :clockwise => counted[steps]
    :anticlockwise => counted[counted.size - 1 - steps]
  }
}

// Returns the circle that this count leaves. The next count starts from the gap that it made.
pub fn Circle.after(self, count: Count) -> Circle {
  require not @is_settled()

  // The card under the last beat goes out, and no other does.
  claim result.standing.size == @standing.size - 1
  claim is_permutation(result.standing + [@landing(count)], @standing)

  // The others keep their order round the circle, starting from the new gap.
  claim every at, card in @standing {
    if card == @landing(count) { result.standing == @standing[at + 1..] + @standing[..at] }
  }

  gap = @standing.find(@landing(count)) else panic("a count lands on a standing card")
  Circle { standing: @standing[gap + 1..] + @standing[..gap] }
}

pub fn Circle.fortune(self) -> Future {
  require @is_settled()

  claim never panics

  // The fortune is the survivors, all of them and nothing else.
  claim every card: Card { result.has(card) == @standing.has(card) }

  Future { job: @survivor(:job), home: @survivor(:home), pet: @survivor(:pet) }
}

fn Circle.survivor(self, kind: Kind) -> Card {
  @standing.first_where(card => card.kind == kind) else panic("no kind is ever wiped out")
}
