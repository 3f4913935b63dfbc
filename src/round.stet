// A game as it's played out: trying moves on your turn, chanting each count a beat at a time, and
// then placing your bets.
part lemmas/round

import ./cards { Future }
import ./circle { Direction }
import ./game { Game }
import ./gossip { Guess }
import ./outcome { Outcome }
import ./picker { Picker, Step }
import ./playground { Position }
import ./rhyme { Move, Phrase }
import ./seating { Seat, you }
import ./sight { Selection, Sight, Stage, selection_for }

pub type Round {
  pub readonly game: Game,
  pub readonly stage: Stage,
  pub readonly guesses: List<Guess>,
}
  // The guesses are never stale, and are made from nothing but the playground.
  claim @guesses == gossip.guesses(@game.ground, @game.playmates)
  // You choose only on your turn, every move is allowed, and a result is that of the latest count.
  // You bet after the last count, on any of the cards that were dealt.
  claim match @stage {
    :choosing(_) => @game.ground.to_move == you and not @game.is_over()
    :chanting(move, _) => @game.ground.position.allows(move)
    :counted(turn) => @game.ground.turns.last() == turn
    :betting(bets) => @game.is_over() and bets.dealt == @game.ground.dealt
    :over(_) => @game.is_over()
  }
  // A child chants the move that they chose, which `children_cannot_peek` is about.
  claim if @stage is :chanting(move, _) and @game.ground.to_move != you {
    move == @game.child_move()
  }
  // The game changes only when a chant ends, and then by the move that was chanted.
  claim every method {
    match (old @stage, @stage) {
      (:chanting(move, _), :chanting(still, _)) => still == move and identical(@game, old @game)
      (:chanting(move, _), :counted(_)) => @game.follows(old @game, move)
      (:chanting(_, _), _) => false
      else => identical(@game, old @game)
    }
  }
  // No key or timer changes who's watching you.
  claim every method { @game.ground.watchers == old @game.ground.watchers }
  // You chant only the move that you proposed.
  claim every method {
    if old @stage is not :chanting(_, _)
        and @stage is :chanting(move, _)
        and @game.ground.to_move == you {
      (old self).proposal() == move
    }
  }
  // The bets open with nothing picked or highlighted, whichever key or timer opens them.
  claim every method {
    if old @stage is not :betting(_) and @stage is :betting(bets) {
      bets.picked.is_empty() and bets.card_at_cursor() is none
    }
  }
  // The only way to the ending is through your bets, with the job and the home that you'd picked.
  claim every method {
    if old @stage is not :over(_) and @stage is :over(locked) {
      old @stage is :betting(bets) and bets.picked == [locked.job, locked.home]
    }
  }
  // Once your bets are locked, no key or timer changes them.
  claim every method {
    if old @stage is :over(_) { @stage == old @stage }
  }

pub fn Round.new(take game: Game) -> Round {
  claim identical(result.game, game)
  claim if game.ground.to_move == you { result.stage is not :chanting(_, _) }

  stage = next_stage(game)
  guesses = gossip.guesses(game.ground, game.playmates)
  Round { game, stage, guesses }
}

fn next_stage(game: Game) -> Stage {
  if game.is_over() { return :betting(Picker.new(game.ground.dealt)) }
  if game.ground.to_move == you { :choosing(Selection {}) } else { :chanting(game.child_move(), 0) }
}

pub fn Round.position(self) -> read Position { @game.ground.position }

pub fn Round.sight(self) -> Sight {
  claim result.ground == @game.ground and result.playmates == @game.playmates
  claim result.stage == @stage

  // Any move that you could confirm is one that you're shown.
  claim result.proposal() == @proposal()

  Sight { ground: @game.ground, playmates: @game.playmates, stage: @stage }
}

// Returns the move that `confirm` would make.
pub fn Round.proposal(self) -> Move? { @stage.proposal(@position()) }

// Picks a phrase, or puts it back. The lines are numbered from 1, and then the spares.
pub fn Round.pick(edit self, number: Int) {
  :choosing(selection) = @stage else return
  current = @position().rhyme
  phrase = (current.lines + current.spares).get(number - 1) else return
  @stage = :choosing(
    if current.lines.has(phrase) {
      Selection { ..selection, line: toggled(selection.line, phrase) }
    } else {
      Selection { ..selection, spare: toggled(selection.spare, phrase) }
    }
  )
}

fn toggled(picked: Phrase?, phrase: Phrase) -> Phrase? {
  if picked == phrase { none } else { phrase }
}

// Proposes a move that lands on the next card in reach, this way round the circle.
pub fn Round.aim(edit self, direction: Direction) {
  if @stage is not :choosing(_) { return }
  var targets = @position().reach()
  if direction is :anticlockwise { targets.reverse() }
  target = next_in(targets, @proposal().map(move => @position().landing(move)))
  @stage = :choosing(selection_for(@position().ways_to(target)[0]))
}

// Proposes another move that lands on the same card, and so leaves a different rhyme behind.
pub fn Round.try_another_way(edit self) {
  move = @proposal() else return
  ways = @position().ways_to(@position().landing(move))
  @stage = :choosing(selection_for(next_in(ways, move)))
}

// Returns the item after `current`, going round, or else the first.
fn next_in<T: Equal + Copy>(items: [T], current: T?) -> T {
  at = items.find_where(item => item == current) else return items[0]
  items[(at + 1) % items.size]
}

pub fn Round.confirm(edit self) {
  claim if (old self).proposal() is some(move) { @stage == :chanting(move, 1) }

  if @proposal() is some(move) { @stage = :chanting(move, 1) }
}

pub fn Round.bet(edit self, step: Step) {
  // The bets that are locked are the cards that you chose.
  claim if old @stage is :betting(_) {
    if @stage is :over(locked) { Picker.apply returned locked } else { Picker.apply returned none }
  }

  :betting(bets) = edit @stage else return
  if bets.apply(step) is some(locked) { @stage = :over(locked) }
}

pub fn Round.outcome(self) -> Outcome? {
  // There's none until your bets are locked, and those are the ones that are scored.
  claim (result is not none) == (@stage is :over(_))
  claim if result is some(outcome) {
    @stage == :over(outcome.your_bets) and outcome == @game.outcome(outcome.your_bets)
  }

  :over(bets) = @stage else return none
  @game.outcome(bets)
}

// Returns this player's hopes, if you may see them. A child's are secret until your bets lock.
pub fn Round.known_hopes(self, seat: Seat) -> Future? {
  claim (result is none) == (seat != you and @stage is not :over(_))
  claim if result is some(hopes) { hopes == @game.hopes_of(seat) }

  if seat == you { return @game.your_hopes }
  (try @outcome()).hopes[seat]
}

// Returns how long to wait before `advance`, or none if it's waiting for you.
pub fn Round.pause(self) -> Duration? {
  claim (result is none) == (@stage is :choosing(_) | :betting(_) | :over(_))

  match @stage {
    :choosing(_) | :betting(_) | :over(_) => none
    :chanting(_, 0) => 1800ms
    :chanting(move, beats_said) => if beats_said < @beats(move) { 280ms } else { 800ms }
    :counted(_) => 1500ms
  }
}

fn Round.beats(self, move: Move) -> Int { @position().rhyme.after(move).count().beats }

pub fn Round.advance(edit self) {
  // Every beat is chanted, and then the game goes on.
  claim match old @stage {
    :chanting(move, said) if said < (old self).beats(move) => @stage == :chanting(move, said + 1)
    :chanting(_, _) => @stage is :counted(_)
    :counted(_) => @stage is not :counted(_)
    :choosing(_) | :betting(_) | :over(_) => @stage == old @stage
  }

  if @stage is :chanting(move, beats_said) and beats_said < @beats(move) {
    @stage = :chanting(move, beats_said + 1)
  } else {
    @skip()
  }
}

// Goes straight on to the next stage.
pub fn Round.skip(edit self) {
  match @stage {
    :choosing(_) | :betting(_) | :over(_) => {}
    :chanting(move, _) => {
      @game.play(move)
      @guesses = gossip.guesses(@game.ground, @game.playmates)
      @stage = :counted(@game.ground.turns.last() else panic("a turn was just taken"))
    }
    :counted(_) => @stage = next_stage(@game)
  }
}
