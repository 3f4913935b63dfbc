// Draws a game in progress: the circle, the rhyme, what's happening and your hopes. Since it's
// handed those, what the children say doesn't belong here, but in chatter.stet.
import extra/tui { Frame, Run }
import ./cards { Card, Future }
import ./news
import ./paint { card_name, column, players_row, run }
import ./picker { Picker }
import ./playground { Turn }
import ./rhyme { Move }
import ./ring { Marks }
import ./seating { ChildSeat, seat_after, you }
import ./sight { Selection, Sight, Stage, selection_for }
import ./slate

// `hopes` are yours.
pub fn draw(edit page: Frame, seen: Sight, hopes: Future) {
  spec position = seen.ground.position

  // You're always told that you watch the child who isn't watching you.
  claim draw_whom_you_watch called
  claim before draw_whom_you_watch(_, name) {
    every seat: ChildSeat {
      if seat != seen.ground.watchers.yours { name == seen.playmates.at(seat).title }
    }
  }

  // A preview names the card that the proposed move would knock out, and no other.
  claim ring.draw called and news.draw called
  claim before news.draw(_, headline, _) {
    if seen.proposal() is some(move) {
      every card: Card {
        headline.has(card_name(card)) == (card == position.landing(move))
      }
    }
  }

  // The finger is on that card too. In a chant, it's on the card under the latest beat, and as you
  // bet it follows the cursor.
  claim before ring.draw(_, ground, _, marks) {
    finger: Card? = if seen.stage is :betting(bets) {
      bets.card_at_cursor()
    } else {
      marks.path.last()
    }

    ground == seen.ground and marks.finger == finger and match seen.stage {
      :choosing(_) if seen.proposal() is some(move) => marks.path == position.path(move)
      :chanting(move, said) =>
        marks.path.size == said and marks.path.is_prefix_of(position.path(move))
      else => marks.path.is_empty()
    }
  }

  // Only a preview has ! marks. They and its warning are for what's in reach after that move.
  claim before ring.draw(_, _, _, marks) {
    if seen.proposal() is some(move) {
      marks.threatened == position.after(move).reach()
    } else {
      marks.threatened.is_empty()
    }
  }

  claim before news.draw(_, _, detail) {
    if seen.proposal() is some(move) {
      detail == warning(seen, hopes, position.after(move).reach())
    }
  }

  match seen.stage {
    :choosing(_) if seen.proposal() is some(move) => draw_proposal(edit page, seen, hopes, move)
    :choosing(selection) => draw_prompt(edit page, seen, hopes, selection)
    :chanting(move, beats_said) => draw_chant(edit page, seen, hopes, move, beats_said)
    :counted(turn) => draw_result(edit page, seen, hopes, turn)
    :betting(bets) => draw_betting(edit page, seen, hopes, bets)
    :over(_) => panic("a game that's over has no board")
  }

  draw_your_hopes(edit page, seen, hopes)
  draw_whom_you_watch(edit page, seen.names()[seen.ground.watchers.child_you_watch()])
  var keys = stage_keys(seen.stage)
  if not seen.ground.turns.is_empty() { keys.push(("l", "look back")) }
  paint.key_help(edit page, keys + [("?", "rules"), ("q", "quit")])
}

fn stage_keys(stage: Stage) -> List<(Str, Str)> {
  match stage {
    :choosing(_) => [("1-6", "pick"), ("←→", "aim"), ("↓", "another way"), ("Enter", "count")]
    :betting(_) => [("1-5", "bet"), ("↑↓", "move"), ("Enter", "bet"), ("Backspace", "back")]
    else => [("Space", "hurry up")]
  }
}

fn draw_ring(edit page: Frame, seen: Sight, hopes: Future, take marks: Marks) {
  marks.hopes = hopes.cards()
  ring.draw(edit page, seen.ground, seen.names(), marks)
}

fn draw_prompt(edit page: Frame, seen: Sight, hopes: Future, selection: Selection) {
  position = seen.ground.position
  draw_ring(edit page, seen, hopes, Marks { in_reach: position.reach() })
  slate.draw_phrases(edit page, position.rhyme, selection, position.rhyme.count())
  advice = if selection.line is none {
    "Pick a spare to add, a line to remove, or one of each to swap."
  } else {
    "The rhyme needs at least one line. Pick a spare to swap in."
  }

  news.draw(edit page, [run("Your turn. ", paint.strong), run(advice)])
}

fn draw_proposal(edit page: Frame, seen: Sight, hopes: Future, move: Move) {
  position = seen.ground.position
  next = position.after(move)
  target = position.landing(move)
  threatened = next.reach()
  draw_ring(edit page, seen, hopes, Marks { finger: target, path: position.path(move), threatened })

  slate.draw_phrases(edit page, position.rhyme, selection_for(move), next.rhyme.count())

  var headline = [run("This count knocks out ")] + mention(target, hopes) + [run(".")]
  ways = position.ways_to(target).size
  if ways > 1 {
    headline.push(run(" There are {ways} ways to land there.", paint.faint))
  }

  news.draw(edit page, headline, warning(seen, hopes, threatened))
}

// Says which of your hopes the next child could knock out.
fn warning(seen: Sight, hopes: Future, threatened: [Card]) -> List<Run> {
  // It tells you to mind each hope that's threatened, and no other card.
  claim if hopes.cards().any(hope => threatened.has(hope)) {
    result.last() is some(words) and mind_your returned words
  } else {
    mind_your never called
  }

  claim before mind_your(named) {
    every card: Card {
      named.has(card) == (hopes.has(card) and threatened.has(card))
    }
  }

  if threatened.is_empty() { return [run("It's the last count of the game.")] }
  child = seen.names()[seat_after(you)]
  at_risk = hopes.cards().filter(card => threatened.has(card))
  reach = [run("Then {child} can reach each "), run("!", paint.danger)]
  if at_risk.is_empty() { return reach + [run(" card, but none of your hopes.")] }
  reach + [run(" card. "), mind_your(at_risk)]
}

fn mind_your(at_risk: [Card]) -> Run {
  titles = at_risk.map(card => card.title).join(", ")
  run("Mind your {titles}!", paint.danger)
}

fn draw_chant(edit page: Frame, seen: Sight, hopes: Future, move: Move, beats_said: Size) {
  position = seen.ground.position
  chanted = position.rhyme.after(move)
  path = copy position.path(move)[..beats_said]
  draw_ring(edit page, seen, hopes, Marks { finger: path.last(), path })
  if beats_said == 0 {
    slate.draw_phrases(edit page, position.rhyme, selection_for(move), chanted.count())
  } else {
    slate.draw_chant(edit page, chanted, beats_said)
  }

  news.draw(edit page, news.deed(seen.names()[seen.ground.to_move], move))
}

fn draw_result(edit page: Frame, seen: Sight, hopes: Future, turn: Turn) {
  position = seen.ground.position
  draw_ring(edit page, seen, hopes, Marks {})
  slate.draw_chant(edit page, position.rhyme, position.rhyme.count().beats)

  out = turn.knocked_out()
  var detail = [run("Out goes ")] + mention(out, hopes) + [run("!")]
  if cards.of_kind(position.circle.standing, out.kind) is [survivor] {
    detail += [run(" That makes ")] + mention(survivor, hopes) + [run(" safe.")]
  }

  news.draw(edit page, news.deed(seen.names()[turn.seat], turn.move), detail)
}

fn draw_betting(edit page: Frame, seen: Sight, hopes: Future, bets: Picker) {
  child = seen.names()[seen.ground.watchers.child_you_watch()]
  draw_ring(edit page, seen, hopes, Marks { finger: bets.card_at_cursor() })
  paint.centered(edit page, 5, [
    run("Which {bets.kind().name} did {child} secretly hope for?", paint.strong),
  ])
  bets.draw(edit page)

  titles = bets.picked.map(card => "the {card.title}").join(" and ")
  so_far = if bets.picked.is_empty() { "" } else { "So far: {titles}. " }
  news.draw(
    edit page,
    [
      run("Bet on {child}'s {bets.kind().name}. ", paint.strong),
      run("It may be a card that's out."),
    ],
    [run("{so_far}Choosing the pet locks all three.")],
  )
}

fn mention(card: Card, hopes: Future) -> List<Run> {
  [if hopes.has(card) { run("your own ♥ ", paint.hope) } else { run("the ") }, card_name(card)]
}

fn draw_your_hopes(edit page: Frame, seen: Sight, hopes: Future) {
  page.put(2, players_row, "♥ You secretly hope for", paint.hope)
  circle = seen.ground.position.circle
  for card in hopes.cards() {
    runs = if circle.standing.has(card) {
      [card_name(card), run(if circle.is_safe(card) { " ★" } else { "" }, paint.hope)]
    } else {
      [run(card.title, paint.crossed_out), run(" ✗", paint.faint)]
    }

    page.put_row(column(card.kind), players_row, runs)
  }
}

fn draw_whom_you_watch(edit page: Frame, name: Str) {
  words = "You're watching {name}"
  page.put(paint.page_width - 1 - words.size, 0, words, paint.strong)
}
