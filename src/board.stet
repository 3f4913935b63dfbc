// Draws a game in progress: the circle, the rhyme, what's happening and who's playing.
import extra/tui { Frame, Run }
import ./cards { Card, Future, Kind }
import ./game { you }
import ./gossip { Guess }
import ./paint { card_name, run }
import ./playground { Seat, Turn, seat_after, seats }
import ./rhyme { Move }
import ./ring { Marks }
import ./sight { Selection, Sight, selection_for }
import ./slate

const news_row = 17
const players_row = 20

// `hopes` are yours.
pub fn draw(edit page: Frame, seen: Sight, hopes: Future, guesses: [Guess]) {
  match seen.stage {
    :choosing(_) if seen.proposal() is some(move) => draw_proposal(edit page, seen, hopes, move)
    :choosing(selection) => draw_prompt(edit page, seen, hopes, guesses, selection)
    :chanting(move, beats_said) => draw_chant(edit page, seen, hopes, guesses, move, beats_said)
    :counted(turn) => draw_result(edit page, seen, hopes, turn)
    :over => panic("a game that's over has no board")
  }

  draw_your_hopes(edit page, seen, hopes)
  for seat in seats[1..] { draw_guesses(edit page, seen, guesses, seat) }
  if seen.stage is :choosing(_) {
    paint.key_help(edit page, [
      ("1-6", "pick"),
      ("←→", "aim"),
      ("↓", "another way"),
      ("Enter", "count"),
      ("?", "rules"),
      ("q", "quit"),
    ])
  } else {
    paint.key_help(edit page, [("Space", "hurry up"), ("?", "rules"), ("q", "quit")])
  }
}

fn draw_ring(edit page: Frame, seen: Sight, hopes: Future, take marks: Marks) {
  marks.hopes = hopes.cards()
  ring.draw(edit page, seen.ground, seen.names(), marks)
}

fn draw_news(edit page: Frame, headline: [Run], detail: [Run] = []) {
  paint.centered(edit page, news_row, headline)
  paint.centered(edit page, news_row + 1, detail)
}

fn draw_prompt(
  edit page: Frame,
  seen: Sight,
  hopes: Future,
  guesses: [Guess],
  selection: Selection,
) {
  position = seen.ground.position
  draw_ring(edit page, seen, hopes, Marks { in_reach: position.reach() })
  slate.draw_phrases(edit page, position.rhyme, selection, position.rhyme.count())
  advice = if selection.line is none {
    "Pick a spare to add, a line to remove, or one of each to swap."
  } else {
    "The rhyme needs at least one line. Pick a spare to swap in."
  }

  draw_news(edit page, [run("Your turn. ", paint.strong), run(advice)], whisper(seen, guesses))
}

// One child tells on the other, with their surest guess about a card that you could still spoil.
fn whisper(seen: Sight, guesses: [Guess]) -> List<Run> {
  counted = seen.ground.position.circle.counted()
  tales = guesses.filter(guess => guess.about != you and counted.has(guess.card))
  tale = tales.max_by(guess => guess.percent) else return []
  names = seen.names()
  [
    run("{names[tale.guesser]} whispers, “I think {names[tale.about]} wants the "),
    card_name(tale.card),
    run(".”"),
  ]
}

fn draw_proposal(edit page: Frame, seen: Sight, hopes: Future, move: Move) {
  position = seen.ground.position
  next = position.after(move)
  target = position.landing(move)
  threatened = next.reach()
  draw_ring(edit page, seen, hopes, Marks { finger: target, path: position.path(move), threatened })

  slate.draw_phrases(edit page, position.rhyme, selection_for(move), next.rhyme.count())

  var headline = [run("This count knocks out ")] + mention(target, hopes) + [run(".")]
  ways = position.ways_to(target).size
  if ways > 1 {
    headline.push(run(" There are {ways} ways to land there.", paint.faint))
  }

  draw_news(edit page, headline, warning(seen, hopes, threatened))
}

// Says which of your hopes the next child could knock out.
fn warning(seen: Sight, hopes: Future, threatened: [Card]) -> List<Run> {
  if threatened.is_empty() { return [run("It's the last count of the game.")] }
  child = seen.names()[seat_after(you)]
  at_risk = hopes.cards().filter(card => threatened.has(card))
  reach = [run("Then {child} can reach each "), run("!", paint.danger)]
  if at_risk.is_empty() { return reach + [run(" card, but none of your hopes.")] }
  titles = at_risk.map(card => card.title).join(", ")
  reach + [run(" card. "), run("Mind your {titles}!", paint.danger)]
}

fn draw_chant(
  edit page: Frame,
  seen: Sight,
  hopes: Future,
  guesses: [Guess],
  move: Move,
  beats_said: Size,
) {
  position = seen.ground.position
  chanted = position.rhyme.after(move)
  path = copy position.path(move)[..beats_said]
  draw_ring(edit page, seen, hopes, Marks { finger: path.last(), path })
  if beats_said == 0 {
    slate.draw_phrases(edit page, position.rhyme, selection_for(move), chanted.count())
  } else {
    slate.draw_chant(edit page, chanted, beats_said)
  }

  draw_news(
    edit page,
    deed(seen.names()[seen.ground.to_move], move),
    taunt(seen, guesses, position.landing(move)),
  )
}

// A child crows when they're aiming at what they take to be someone's hope.
fn taunt(seen: Sight, guesses: [Guess], target: Card) -> List<Run> {
  speaker = seen.ground.to_move
  hunch =
    guesses.first_where(guess => guess.guesser == speaker and guess.card == target) else return []
  who_wants = if hunch.about == you { "you want" } else { "{seen.names()[hunch.about]} wants" }

  [
    run("“I bet {who_wants} that "),
    card_name(target),
    run(". {seen.playmates[speaker - 1].taunt()}”"),
  ]
}

fn draw_result(edit page: Frame, seen: Sight, hopes: Future, turn: Turn) {
  position = seen.ground.position
  draw_ring(edit page, seen, hopes, Marks {})
  slate.draw_chant(edit page, position.rhyme, position.rhyme.count().beats)

  out = turn.knocked_out()
  var detail = [run("Out goes ")] + mention(out, hopes) + [run("!")]
  if cards.of_kind(position.circle.standing, out.kind) is [survivor] {
    detail += [run(" That makes ")] + mention(survivor, hopes) + [run(" safe.")]
  }

  draw_news(edit page, deed(seen.names()[turn.seat], turn.move), detail)
}

fn deed(name: Str, move: Move) -> List<Run> {
  change = match move {
    :add(spare) => "added “{spare.words()}”"
    :remove(line) => "removed “{line.words()}”"
    :swap(line, spare) => "swapped “{line.words()}” for “{spare.words()}”"
  }

  [run(name, paint.strong), run(" {change}")]
}

fn mention(card: Card, hopes: Future) -> List<Run> {
  [if hopes.has(card) { run("your own ♥ ", paint.hope) } else { run("the ") }, card_name(card)]
}

// Each kind has a column in the players' rows.
fn column(kind: Kind) -> Int { 28 + 17 * Int(kind) }

fn draw_your_hopes(edit page: Frame, seen: Sight, hopes: Future) {
  page.put(2, players_row, "♥ You secretly hope for", paint.hope)
  circle = seen.ground.position.circle
  for card in hopes.cards() {
    runs = if circle.standing.has(card) {
      [card_name(card), run(if circle.is_safe(card) { " ★" } else { "" }, paint.hope)]
    } else {
      [run(card.title, paint.crossed_out), run(" ✗", paint.faint)]
    }

    page.put_row(column(card.kind), players_row, runs)
  }
}

fn draw_guesses(edit page: Frame, seen: Sight, guesses: [Guess], seat: Seat) {
  row = players_row + seat
  page.put_row(4, row, [run(seen.names()[seat], paint.strong), run(" bets you want")])
  theirs = guesses.filter(guess => guess.guesser == seat and guess.about == you)
  for kind in Kind.all {
    runs: List<Run> = if theirs.first_where(guess => guess.card.kind == kind) is some(named) {
      is_standing = seen.ground.position.circle.standing.has(named.card)
      title = if is_standing {
        card_name(named.card)
      } else {
        run(named.card.title, paint.crossed_out)
      }

      [title, run(" {named.percent}%", paint.faint)]
    } else {
      [run("no idea", paint.faint)]
    }

    page.put_row(column(kind), row, runs)
  }
}
