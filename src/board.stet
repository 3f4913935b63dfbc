// Draws a turn and its count: the circle, the rhyme, what's happening and your hopes. Since it's
// handed those, what the children say doesn't belong here, but in chatter.stet.
import extra/tui { Frame, Run }
import ./cards { Card, Future }
import ./news
import ./paint { card_name, run }
import ./playground { Turn }
import ./reminders
import ./rhyme { Move }
import ./ring { Marks }
import ./seating { seat_after, you }
import ./sight { Selection, Sight, Stage, selection_for }
import ./slate

// `hopes` are yours.
pub fn draw(edit page: Frame, seen: Sight, hopes: Future) {
  spec position = seen.ground.position

  // You're always reminded whom you watch.
  claim reminders.draw called
  claim before reminders.draw(_, shown, _) { shown == seen }

  // A preview names the card that the proposed move would knock out, and no other.
  claim ring.draw called and news.draw called
  claim before news.draw(_, headline, _) {
    if seen.proposal() is some(move) {
      every card: Card {
        headline.has(card_name(card)) == (card == position.landing(move))
      }
    }
  }

  // The finger is on that card too. In a chant, it's on the card under the latest beat.
  claim before ring.draw(_, ground, _, marks) {
    ground == seen.ground and marks.finger == marks.path.last() and match seen.stage {
      :choosing(_) if seen.proposal() is some(move) => marks.path == position.path(move)
      :chanting(move, said) =>
        marks.path.size == said and marks.path.is_prefix_of(position.path(move))
      else => marks.path.is_empty()
    }
  }

  // Only a preview has ! marks. They and its warning are for what's in reach after that move.
  claim before ring.draw(_, _, _, marks) {
    if seen.proposal() is some(move) {
      marks.threatened == position.after(move).reach()
    } else {
      marks.threatened.is_empty()
    }
  }

  claim before news.draw(_, _, detail) {
    if seen.proposal() is some(move) {
      detail == warning(seen, hopes, position.after(move).reach())
    }
  }

  match seen.stage {
    :choosing(_) if seen.proposal() is some(move) => draw_proposal(edit page, seen, hopes, move)
    :choosing(selection) => draw_prompt(edit page, seen, hopes, selection)
    :chanting(move, beats_said) => draw_chant(edit page, seen, hopes, move, beats_said)
    :counted(turn) => draw_result(edit page, seen, hopes, turn)
    :betting(_) | :over(_) => panic("there's no board after the last count")
  }

  reminders.draw(edit page, seen, hopes)
  can_look_back = not seen.ground.turns.is_empty()
  paint.game_key_help(edit page, stage_keys(seen.stage), can_look_back)
}

fn stage_keys(stage: Stage) -> List<(Str, Str)> {
  match stage {
    :choosing(_) => [("1-6", "pick"), ("←→", "aim"), ("↓", "another way"), ("Enter", "count")]
    else => [("Space", "hurry up")]
  }
}

fn draw_ring(edit page: Frame, seen: Sight, hopes: Future, take marks: Marks) {
  marks.hopes = hopes.cards()
  ring.draw(edit page, seen.ground, seen.names(), marks)
}

fn draw_prompt(edit page: Frame, seen: Sight, hopes: Future, selection: Selection) {
  position = seen.ground.position
  draw_ring(edit page, seen, hopes, Marks { in_reach: position.reach() })
  slate.draw_phrases(edit page, position.rhyme, selection, position.rhyme.count())
  advice = if selection.line is none {
    "Pick a spare to add, a line to remove, or one of each to swap."
  } else {
    "The rhyme needs at least one line. Pick a spare to swap in."
  }

  news.draw(edit page, [run("Your turn. ", paint.strong), run(advice)])
}

fn draw_proposal(edit page: Frame, seen: Sight, hopes: Future, move: Move) {
  position = seen.ground.position
  next = position.after(move)
  target = position.landing(move)
  threatened = next.reach()
  draw_ring(edit page, seen, hopes, Marks { finger: target, path: position.path(move), threatened })

  slate.draw_phrases(edit page, position.rhyme, selection_for(move), next.rhyme.count())

  var headline = [run("This count knocks out ")] + mention(target, hopes) + [run(".")]
  ways = position.ways_to(target).size
  if ways > 1 {
    headline.push(run(" There are {ways} ways to land there.", paint.faint))
  }

  news.draw(edit page, headline, warning(seen, hopes, threatened))
}

// Says which of your hopes the next child could knock out.
fn warning(seen: Sight, hopes: Future, threatened: [Card]) -> List<Run> {
  // It tells you to mind each hope that's threatened, and no other card.
  claim if hopes.cards().any(hope => threatened.has(hope)) {
    result.last() is some(words) and mind_your returned words
  } else {
    mind_your never called
  }

  claim before mind_your(named) {
    every card: Card {
      named.has(card) == (hopes.has(card) and threatened.has(card))
    }
  }

  if threatened.is_empty() { return [run("It's the last count of the game.")] }
  child = seen.names()[seat_after(you)]
  at_risk = hopes.cards().filter(card => threatened.has(card))
  reach = [run("Then {child} can reach each "), run("!", paint.danger)]
  if at_risk.is_empty() { return reach + [run(" card, but none of your hopes.")] }
  reach + [run(" card. "), mind_your(at_risk)]
}

fn mind_your(at_risk: [Card]) -> Run {
  titles = at_risk.map(card => card.title).join(", ")
  run("Mind your {titles}!", paint.danger)
}

fn draw_chant(edit page: Frame, seen: Sight, hopes: Future, move: Move, beats_said: Size) {
  position = seen.ground.position
  chanted = position.rhyme.after(move)
  path = copy position.path(move)[..beats_said]
  draw_ring(edit page, seen, hopes, Marks { finger: path.last(), path })
  if beats_said == 0 {
    slate.draw_phrases(edit page, position.rhyme, selection_for(move), chanted.count())
  } else {
    slate.draw_chant(edit page, chanted, beats_said)
  }

  news.draw(edit page, news.deed(seen.names()[seen.ground.to_move], move))
}

fn draw_result(edit page: Frame, seen: Sight, hopes: Future, turn: Turn) {
  position = seen.ground.position
  draw_ring(edit page, seen, hopes, Marks {})
  slate.draw_chant(edit page, position.rhyme, position.rhyme.count().beats)

  out = turn.knocked_out()
  var detail = [run("Out goes ")] + mention(out, hopes) + [run("!")]
  if cards.of_kind(position.circle.standing, out.kind) is [survivor] {
    detail += [run(" That makes ")] + mention(survivor, hopes) + [run(" safe.")]
  }

  news.draw(edit page, news.deed(seen.names()[turn.seat], turn.move), detail)
}

fn mention(card: Card, hopes: Future) -> List<Run> {
  [if hopes.has(card) { run("your own ♥ ", paint.hope) } else { run("the ") }, card_name(card)]
}
