// Draws a finished count, for when you look back. It's handed nobody's hopes.
import extra/tui { Frame, Run }
import ./board
import ./paint { card_name, news_row, run }
import ./ring { Marks }
import ./sight { Sight }
import ./slate

// `number` is 1 for the game's first count.
pub fn draw(edit page: Frame, seen: Sight, number: Size) {
  turn = seen.ground.turns[number - 1]
  ground = seen.ground.after_count(number)
  marks = Marks { spared: turn.spared(), threatened: ground.position.reach() }
  ring.draw(edit page, ground, seen.names(), marks)
  slate.draw_chant(edit page, ground.position.rhyme, ground.position.rhyme.count().beats)

  paint.centered(edit page, 12, [run("Count {number} of {seen.ground.turns.size}", paint.strong)])
  paint.centered(edit page, news_row, board.deed(seen.names()[turn.seat], turn.move))
  paint.centered(edit page, news_row + 1, [
    run("The "),
    card_name(turn.knocked_out()),
    run(" went out."),
  ])

  explain(
    edit page,
    20,
    ring.spared_mark,
    "spared",
    "this player could have knocked it out instead",
  )
  explain(
    edit page,
    21,
    ring.threat_mark,
    "left in reach",
    "the next player could then knock it out",
  )
  paint.key_help(edit page, [
    ("←→", "earlier, later"),
    ("↑↓", "same player"),
    ("l or Esc", "return"),
    ("?", "rules"),
    ("q", "quit"),
  ])
}

fn explain(edit page: Frame, row: Int, mark: Run, name: Str, meaning: Str) {
  page.put_row(11, row, [mark, run(" {name}", paint.strong), run(": {meaning}")])
}
