// Draws a finished count, for when you look back. The only hopes that it's handed are those of that
// count's player, and only if you may see them.
import extra/tui { Frame, Run }
import ./cards { Card, Future }
import ./news
import ./paint { card_name, news_row, run }
import ./playground { Position }
import ./rhyme { Move }
import ./ring { Marks }
import ./seating { Seat, you }
import ./sight { Sight }
import ./slate

const hopes_row = news_row + 2

// How a count left a card.
table Fate  | words: Str {
  gone      | "gone"
  safe      | "safe"
  in_reach  | "in reach"
  sheltered | "sheltered"
}

fn fate(position: Position, card: Card) -> Fate {
  spec standing = position.circle.standing
  claim (result == :gone) == not standing.has(card)
  claim (result == :safe)
    == (standing.has(card) and standing.count(other => other.kind == card.kind) == 1)

  // A card is in reach exactly when some move would knock it out, so no sheltered one can go next.
  claim every move: Move {
    if position.allows(move) and position.landing(move) == card { result == :in_reach }
  }

  claim if result == :in_reach {
    any move in position.rhyme.moves() { position.landing(move) == card }
  }

  reach = position.reach()
  if not position.circle.standing.has(card) { return :gone }
  if position.circle.is_safe(card) { return :safe }
  if reach.has(card) { :in_reach } else { :sheltered }
}

// `number` is 1 for the game's first count. `hopes` are its player's, or none if they're secret.
pub fn draw(edit page: Frame, seen: Sight, number: Size, hopes: Future?) {
  // You see the circle that this count left, with what was spared and what was left in reach.
  spec then = seen.ground.after_count(number)
  claim ring.draw called and slate.draw_chant called and news.deed called
  claim before ring.draw(_, shown, _, shown_marks) {
    shown == then
      and shown_marks.threatened == then.position.reach()
      and then.turns.last() is some(latest)
      and shown_marks.spared == latest.spared()
  }

  // You see who chose it, their move, and the rhyme that it made.
  claim before slate.draw_chant(_, chanted, _) { chanted == then.position.rhyme }
  claim before news.deed(name, move) {
    then.turns.last() is some(latest) and name == seen.names()[latest.seat] and move == latest.move
  }

  // The hearts are for those hopes alone. A line names their owner, and how this count left each.
  claim before ring.draw(_, _, _, shown_marks) {
    every card: Card {
      shown_marks.hopes.has(card) == (hopes is some(hoped) and hoped.has(card))
    }
  }

  claim if hopes is none { draw_hopes never called } else { draw_hopes called }
  claim before draw_hopes(_, owner, fates) {
    then.turns.last() is some(latest)
      and owner == possessive(seen, latest.seat)
      and hopes is some(hoped)
      and fates == [hoped.job, hoped.home, hoped.pet].map(hope => (hope, fate(then.position, hope)))
  }

  turn = seen.ground.turns[number - 1]
  ground = seen.ground.after_count(number)
  hoped_for = hopes?.cards() else []
  marks = Marks { hopes: hoped_for, spared: turn.spared(), threatened: ground.position.reach() }
  ring.draw(edit page, ground, seen.names(), marks)
  slate.draw_chant(edit page, ground.position.rhyme, ground.position.rhyme.count().beats)

  paint.centered(edit page, 12, [run("Count {number} of {seen.ground.turns.size}", paint.strong)])
  news.draw(edit page, news.deed(seen.names()[turn.seat], turn.move), [
    run("The "),
    card_name(turn.knocked_out()),
    run(" went out."),
  ])

  whose = possessive(seen, turn.seat)
  if hopes is none {
    paint.centered(edit page, hopes_row, [
      run("{whose} hopes are secret until your bets are locked.", paint.faint),
    ])
  } else {
    draw_hopes(edit page, whose, hoped_for.map(hope => (hope, fate(ground.position, hope))))
  }

  explain(
    edit page,
    20,
    ring.spared_mark,
    "spared",
    "this player could have knocked it out instead",
  )
  explain(
    edit page,
    21,
    ring.threat_mark,
    "left in reach",
    "the next player could then knock it out",
  )
  paint.key_help(edit page, [
    ("←→", "earlier, later"),
    ("↑↓", "same player"),
    ("l or Esc", "return"),
    ("?", "rules"),
    ("q", "quit"),
  ])
}

fn possessive(seen: Sight, seat: Seat) -> Text {
  if seat == you { "Your" } else { "{seen.names()[seat]}'s" }
}

fn draw_hopes(edit page: Frame, whose: Str, fates: [(Card, Fate)]) {
  var runs: List<Run> = [run("♥ {whose} hopes:", paint.hope)]
  for at, (hope, left) in fates {
    runs += [run(if at == 0 { " " } else { ", " }), card_name(hope), run(" {left.words}")]
  }

  paint.centered(edit page, hopes_row, runs)
}

fn explain(edit page: Frame, row: Int, mark: Run, name: Str, meaning: Str) {
  page.put_row(11, row, [mark, run(" {name}", paint.strong), run(": {meaning}")])
}
