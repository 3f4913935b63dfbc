// Draws a game in progress: the circle, the rhyme, what's happening and who's playing.
import extra/tui { Frame, Run }
import ./cards { Card }
import ./game { Game, you }
import ./paint { card_name, run }
import ./playground { Turn, seat_after }
import ./rhyme { Move }
import ./ring { Marks }
import ./round { Round, Selection, selection_for }
import ./slate

const news_row = 17
const players_row = 20

pub fn draw(edit page: Frame, current: Round) {
  match current.stage {
    :choosing(_) if current.proposal() is some(move) => draw_proposal(edit page, current, move)
    :choosing(selection) => draw_prompt(edit page, current.game, selection)
    :chanting(move, beats_said) => draw_chant(edit page, current.game, move, beats_said)
    :counted(turn) => draw_result(edit page, current.game, turn)
  }

  draw_your_hopes(edit page, current.game)
  if current.stage is :choosing(_) {
    paint.key_help(edit page, [
      ("1-6", "pick"),
      ("←→", "aim"),
      ("↓", "another way"),
      ("Enter", "count"),
      ("q", "quit"),
    ])
  } else {
    paint.key_help(edit page, [("Space", "hurry up"), ("q", "quit")])
  }
}

fn draw_ring(edit page: Frame, played: Game, take marks: Marks) {
  marks.hopes = played.your_hopes.cards()
  ring.draw(edit page, played.ground, played.names(), marks)
}

fn draw_news(edit page: Frame, headline: [Run], detail: [Run] = []) {
  paint.centered(edit page, news_row, headline)
  paint.centered(edit page, news_row + 1, detail)
}

fn draw_prompt(edit page: Frame, played: Game, selection: Selection) {
  position = played.ground.position
  draw_ring(edit page, played, Marks { in_reach: position.reach() })
  slate.draw_phrases(edit page, position.rhyme, selection, position.rhyme.count())
  advice = if selection.line is none {
    "Pick a spare to add it, a line to remove it, or one of each to swap them."
  } else {
    "The rhyme needs at least one line. Pick a spare to swap in."
  }

  draw_news(edit page, [run("Your turn.", paint.strong)], [run(advice)])
}

fn draw_proposal(edit page: Frame, current: Round, move: Move) {
  position = current.position()
  next = position.after(move)
  target = position.landing(move)
  threatened = next.reach()
  draw_ring(edit page, current.game, Marks {
    finger: target,
    path: position.path(move),
    threatened,
  })

  slate.draw_phrases(edit page, position.rhyme, selection_for(move), next.rhyme.count())

  var headline = [run("This count knocks out ")] + mention(target, current.game) + [run(".")]
  ways = current.ways_to(target).size
  if ways > 1 {
    headline.push(run(" There are {ways} ways to land there.", paint.faint))
  }

  draw_news(edit page, headline, warning(current.game, threatened))
}

// Says which of your hopes the next child could knock out.
fn warning(played: Game, threatened: [Card]) -> List<Run> {
  if threatened.is_empty() { return [run("It's the last count of the game.")] }
  child = played.names()[seat_after(you)]
  at_risk = played.your_hopes.cards().filter(card => threatened.has(card))
  reach = [run("Then {child} can reach each "), run("!", paint.danger)]
  if at_risk.is_empty() { return reach + [run(" card, but none of your hopes.")] }
  titles = at_risk.map(card => card.title).join(", ")
  reach + [run(" card. "), run("Mind your {titles}!", paint.danger)]
}

fn draw_chant(edit page: Frame, played: Game, move: Move, beats_said: Size) {
  position = played.ground.position
  chanted = position.rhyme.after(move)
  path = copy position.path(move)[..beats_said]
  draw_ring(edit page, played, Marks { finger: path.last(), path })
  if beats_said == 0 {
    slate.draw_phrases(edit page, position.rhyme, selection_for(move), chanted.count())
  } else {
    slate.draw_chant(edit page, chanted, beats_said)
  }

  draw_news(edit page, deed(played.names()[played.ground.to_move], move))
}

fn draw_result(edit page: Frame, played: Game, turn: Turn) {
  position = played.ground.position
  draw_ring(edit page, played, Marks {})
  slate.draw_chant(edit page, position.rhyme, position.rhyme.count().beats)

  out = turn.knocked_out()
  var detail = [run("Out goes ")] + mention(out, played) + [run("!")]
  if cards.of_kind(position.circle.standing, out.kind) is [survivor] {
    detail += [run(" That makes ")] + mention(survivor, played) + [run(" safe.")]
  }

  draw_news(edit page, deed(played.names()[turn.seat], turn.move), detail)
}

fn deed(name: Str, move: Move) -> List<Run> {
  change = match move {
    :add(spare) => "added “{spare.words()}”"
    :remove(line) => "removed “{line.words()}”"
    :swap(line, spare) => "swapped “{line.words()}” for “{spare.words()}”"
  }

  [run(name, paint.strong), run(" {change}")]
}

fn mention(card: Card, played: Game) -> List<Run> {
  [
    if played.your_hopes.has(card) { run("your own ♥ ", paint.hope) } else { run("the ") },
    card_name(card),
  ]
}

// Each kind has a column in the players' rows.
fn column(card: Card) -> Int { 28 + 17 * Int(card.kind) }

fn draw_your_hopes(edit page: Frame, played: Game) {
  page.put(2, players_row, "♥ You secretly hope for", paint.hope)
  circle = played.ground.position.circle
  for card in played.your_hopes.cards() {
    runs = if circle.standing.has(card) {
      [card_name(card), run(if circle.is_safe(card) { " ★" } else { "" }, paint.hope)]
    } else {
      [run(card.title, paint.crossed_out), run(" ✗", paint.faint)]
    }

    page.put_row(column(card), players_row, runs)
  }
}
