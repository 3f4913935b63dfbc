// Everything that all the players can see. Nobody's hopes are here.
import random { Rng }
import ./cards { Card, Kind }
import ./circle { Circle, Count }
import ./rhyme { Move, Rhyme }
import ./seating { ChildSeat, Seat, Watchers, seat_after }

pub data Position { circle: Circle, rhyme: Rhyme }

pub fn Position.allows(self, move: Move) -> Bool {
  not @circle.is_settled() and @rhyme.allows(move)
}

// Returns the card that this move would knock out.
pub fn Position.landing(self, move: Move) -> Card { @circle.landing(@rhyme.after(move).count()) }

// Returns the card under each beat of the rhyme that this move makes.
pub fn Position.path(self, move: Move) -> List<Card> {
  // No beat falls on a card that's out, or on the last of its kind.
  claim every card in result {
    @circle.standing.has(card) and @circle.standing.count(other => other.kind == card.kind) >= 2
  }

  // Each beat falls where a rhyme that ended there would land.
  claim result.size == @rhyme.after(move).count().beats
  claim every at, card in result {
    card == @circle.landing(Count { ..@rhyme.after(move).count(), beats: at + 1 })
  }

  claim result.last() == @landing(move)

  count = @rhyme.after(move).count()
  List.filled_by(count.beats, beat => @circle.landing(Count { ..count, beats: beat + 1 }))
}

pub fn Position.after(self, move: Move) -> Position {
  changed = @rhyme.after(move)
  Position { circle: @circle.after(changed.count()), rhyme: changed }
}

// Returns the cards that the player to move could knock out, clockwise.
pub fn Position.reach(self) -> List<Card> {
  claim every move: Move {
    if @allows(move) { result.has(@landing(move)) }
  }

  claim every card in result {
    any move in @rhyme.moves() { @landing(move) == card }
  }

  claim every card in result { @circle.standing.has(card) and not @circle.is_safe(card) }

  if @circle.is_settled() { return [] }
  landings = @rhyme.moves().map(move => @landing(move))
  @circle.standing.filter(card => landings.has(card))
}

pub fn Position.ways_to(self, card: Card) -> List<Move> {
  @rhyme.moves().filter(move => @landing(move) == card)
}

// A count that someone chose. `before` shows what else they could have chosen.
pub data Turn { seat: Seat, before: Position, move: Move }

pub fn Turn.knocked_out(self) -> Card { @before.landing(@move) }

// Returns the other cards that the player could have knocked out.
pub fn Turn.spared(self) -> List<Card> {
  claim not result.has(@knocked_out())
  claim every other: Move {
    if @before.allows(other) and @before.landing(other) != @knocked_out() {
      result.has(@before.landing(other))
    }
  }

  claim every card in result {
    any other in @before.rhyme.moves() { @before.landing(other) == card }
  }

  out = @knocked_out()
  @before.reach().filter(card => card != out)
}

pub type Playground {
  pub readonly dealt: List<Card>,
  pub readonly position: Position,
  pub readonly to_move: Seat,
  pub readonly watchers: Watchers,
  pub readonly turns: List<Turn> = [],
}
  // Each turn has cost the circle one card, so a game can't go on for ever.
  claim @turns.size + @position.circle.standing.size == @dealt.size
  claim every at, turn in @turns { at + turn.before.circle.standing.size == @dealt.size }
  // The same child watches you for the whole game.
  claim every method { @watchers == old @watchers }

pub fn Playground.new(
  dealt: [Card],
  take opening: Rhyme,
  first: Seat,
  your_watcher: ChildSeat,
) -> Playground {
  // The first count starts just before the first card that was dealt.
  claim result.dealt == dealt and result.position.circle.standing == dealt
  claim result.position.rhyme == opening and result.to_move == first and result.turns.is_empty()
  claim result.watchers.yours == your_watcher

  Playground {
    dealt,
    position: Position { circle: Circle.new(dealt), rhyme: opening },
    to_move: first,
    watchers: Watchers { yours: your_watcher },
  }
}

pub fn deal(edit rng: Rng, first: Seat, your_watcher: ChildSeat) -> Playground {
  claim every kind in Kind.all { result.dealt.count(card => card.kind == kind) == 5 }
  claim result.position.circle.standing == result.dealt and result.to_move == first
  claim result.position.rhyme.lines.size + result.position.rhyme.spares.size == 6
  claim result.watchers.yours == your_watcher

  dealt = circle.deal(edit rng)
  Playground.new(dealt, rhyme.deal(edit rng), first, your_watcher)
}

pub fn Playground.play(edit self, move: Move) {
  require @position.allows(move)

  claim never panics

  // The card that `landing` foretold goes out, and no other does.
  claim is_permutation(
    @position.circle.standing + [(old @position).landing(move)],
    (old @position).circle.standing,
  )

  // The next count starts from its gap, with the other cards in their old order.
  spec before = (old @position).circle.standing
  claim every at, card in before {
    if card == (old @position).landing(move) {
      @position.circle.standing == before[at + 1..] + before[..at]
    }
  }

  claim @to_move == (old @to_move + 1) % 3
  claim @position.rhyme == (old @position).rhyme.after(move)
  claim @turns == old @turns + [Turn { seat: old @to_move, before: old @position, move }]

  // History isn't rewritten: looking back at any earlier count finds what it did before.
  claim every number in 0..@turns.size { @after_count(number) == (old self).after_count(number) }

  @turns.push(Turn { seat: @to_move, before: @position, move })
  @position = @position.after(move)
  @to_move = seat_after(@to_move)
}

// Returns the playground as it was when just this many counts had finished.
pub fn Playground.after_count(self, number: Size) -> Playground {
  require number <= @turns.size

  // With the claim on `play`, this makes each count look just as it did when it was the latest.
  claim if number == @turns.size { result == self }

  next = @turns.get(number) else return self
  Playground { ..self, position: next.before, to_move: next.seat, turns: @turns[..number] }
}

pub fn Playground.turns_by(self, seat: Seat) -> List<Turn> {
  @turns.filter(turn => turn.seat == seat)
}
