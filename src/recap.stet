// Draws a finished count, for when you look back. The only hopes that it's handed are those of that
// count's player, and only if you may see them.
import extra/tui { Frame, Run }
import ./cards { Card, Future }
import ./news
import ./paint { card_name, news_row, run }
import ./playground { Playground, Position, Turn }
import ./rhyme { Move }
import ./ring { Marks }
import ./seating { Seat, you }
import ./sight { Sight }
import ./slate

const number_row = 12
const hopes_row = news_row + 2
const legend_row = hopes_row + 1
const legend_column = 11

// How a count left a card.
table Fate  | words: Str {
  gone      | "gone"
  safe      | "safe"
  in_reach  | "in reach"
  sheltered | "sheltered"
}

fn fate(position: Position, card: Card) -> Fate {
  spec standing = position.circle.standing
  claim (result == :gone) == not standing.has(card)
  claim (result == :safe)
    == (standing.has(card) and standing.count(other => other.kind == card.kind) == 1)

  // A card is in reach exactly when some move would knock it out, so no sheltered one can go next.
  claim every move: Move {
    if position.allows(move) and position.landing(move) == card { result == :in_reach }
  }

  claim if result == :in_reach {
    any move in position.rhyme.moves() { position.landing(move) == card }
  }

  reach = position.reach()
  if not position.circle.standing.has(card) { return :gone }
  if position.circle.is_safe(card) { return :safe }
  if reach.has(card) { :in_reach } else { :sheltered }
}

// `number` is 1 for the game's first count. `hopes` are its player's, or none if they're secret.
pub fn draw(edit page: Frame, seen: Sight, number: Size, hopes: Future?) {
  spec then = seen.ground.after_count(number)

  // You see the circle that this count left, with what was spared and what was left in reach. The
  // hearts are for its player's hopes alone.
  claim ring.draw called
  claim before ring.draw(_, shown, _, marks) {
    shown == then
      and marks.threatened == then.position.reach()
      and then.turns.last() is some(latest)
      and marks.spared == latest.spared()
      and every card: Card {
        marks.hopes.has(card) == (hopes is some(hoped) and hoped.has(card))
      }
  }

  // You see who chose it, their move, and the rhyme that it made.
  claim slate.draw_chant called and news.deed called
  claim before slate.draw_chant(_, chanted, _) { chanted == then.position.rhyme }
  claim before news.deed(name, move) {
    then.turns.last() is some(latest) and name == seen.names()[latest.seat] and move == latest.move
  }

  // A line names the owner of those hopes, and how this count left each.
  claim if hopes is none { draw_fates never called } else { draw_fates called }
  claim before draw_fates(_, owner, fates) {
    then.turns.last() is some(latest)
      and owner == possessive(seen, latest.seat)
      and hopes is some(hoped)
      and fates == [hoped.job, hoped.home, hoped.pet].map(hope => (hope, fate(then.position, hope)))
  }

  turn = seen.ground.turns[number - 1]
  ground = seen.ground.after_count(number)
  draw_circle(edit page, ground, seen.names(), turn, hopes)
  draw_number(edit page, number, seen.ground.turns.size)
  draw_news(edit page, seen.names()[turn.seat], turn)
  draw_hopes(edit page, possessive(seen, turn.seat), ground.position, hopes)
  draw_legend(edit page)
  paint.game_key_help(edit page, [
    ("←→", "earlier, later"),
    ("↑↓", "same player"),
    ("l or Esc", "return"),
  ])
}

fn draw_circle(edit page: Frame, ground: Playground, names: [Text], turn: Turn, hopes: Future?) {
  position = ground.position
  marks = Marks {
    hopes: hopes?.cards() else [],
    spared: turn.spared(),
    threatened: position.reach(),
  }

  ring.draw(edit page, ground, names, marks)
  slate.draw_chant(edit page, position.rhyme, position.rhyme.count().beats)
}

fn draw_number(edit page: Frame, number: Size, counts: Size) {
  paint.centered(edit page, number_row, [run("Count {number} of {counts}", paint.strong)])
}

fn draw_news(edit page: Frame, name: Str, turn: Turn) {
  went_out = [run("The "), card_name(turn.knocked_out()), run(" went out.")]
  news.draw(edit page, news.deed(name, turn.move), went_out)
}

fn draw_hopes(edit page: Frame, whose: Str, position: Position, hopes: Future?) {
  if hopes is some(hoped) {
    draw_fates(edit page, whose, hoped.cards().map(hope => (hope, fate(position, hope))))
  } else {
    paint.centered(edit page, hopes_row, [
      run("{whose} hopes are secret until your bets are locked.", paint.faint),
    ])
  }
}

fn possessive(seen: Sight, seat: Seat) -> Text {
  if seat == you { "Your" } else { "{seen.names()[seat]}'s" }
}

fn draw_fates(edit page: Frame, whose: Str, fates: [(Card, Fate)]) {
  var runs: List<Run> = [run("♥ {whose} hopes:", paint.hope)]
  for at, (hope, left) in fates {
    runs += [run(if at == 0 { " " } else { ", " }), card_name(hope), run(" {left.words}")]
  }

  paint.centered(edit page, hopes_row, runs)
}

fn draw_legend(edit page: Frame) {
  for at, (mark, name, meaning) in [
    (ring.spared_mark, "spared", "this player could have knocked it out instead"),
    (ring.threat_mark, "left in reach", "the next player could then knock it out"),
  ] {
    runs = [mark, run(" {name}", paint.strong), run(": {meaning}")]
    page.put_row(legend_column, legend_row + at, runs)
  }
}
