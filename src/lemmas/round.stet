// Proofs about more than one call of a Round's methods. The game itself calls none of these.
part of round

pub type Event = pick(Int) | aim(Direction) | try_another_way | confirm | advance | skip | bet(Step)

fn Round.after(self, event: Event) -> Round {
  var next = copy self
  match event {
    :pick(number) => next.pick(number)
    :aim(direction) => next.aim(direction)
    :try_another_way => next.try_another_way()
    :confirm => next.confirm()
    :advance => next.advance()
    :skip => next.skip()
    :bet(step) => next.bet(step)
  }

  next
}

spec fn Round.is_same_but_for_your_hopes(self, other: Round) -> Bool {
  @game.is_same_but_for_your_hopes(other.game) and @stage == other.stage
}

// Rounds that differ only in your hopes start alike, and so stay alike, as the next proof shows.
pub proof fn your_hopes_change_no_start(one: Game, other: Game) {
  require one.is_same_but_for_your_hopes(other)

  claim if Round.new(one) returns first and Round.new(other) returns second {
    first.is_same_but_for_your_hopes(second)
  }
}

// Whatever you hope for, the children chant the same moves, at the same pace, with the same
// guesses.
pub proof fn your_hopes_change_no_event(one: Round, other: Round, event: Event) {
  require one.is_same_but_for_your_hopes(other)

  claim one.sight() == other.sight() and one.guesses == other.guesses
  claim one.pause() == other.pause()
  claim if one.after(event) returns first and other.after(event) returns second {
    first.is_same_but_for_your_hopes(second)
  }
}

// The children's hopes show only in the move that one of them starts to chant, after a result. So
// nothing else, such as the order in which aiming offers moves, can hint at them.
pub proof fn childrens_hopes_change_only_their_moves(one: Round, other: Round, event: Event) {
  require one.sight() == other.sight() and one.game.your_hopes == other.game.your_hopes

  claim one.pause() == other.pause()
  claim if one.stage is not :counted(_) or one.game.ground.to_move == you {
    if one.after(event) returns first and other.after(event) returns second {
      first.sight() == second.sight()
    }
  }
}

// The card that a preview shows is the one that goes out, and no other does. The claims on Round
// say the same of a chant that's heard to its end.
pub fn the_preview_comes_true(current: Round) -> ProofOnly<Bool> {
  claim result

  seen = current.sight()
  move = seen.proposal() else return proof_only(true)
  shown = seen.ground.position.landing(move)
  var next = copy current
  next.confirm()
  next.skip()
  proof_only(
    is_permutation(next.position().circle.standing + [shown], seen.ground.position.circle.standing)
  )
}
