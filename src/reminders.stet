// Draws what you're reminded of in play and as you bet: your hopes, and the child that you watch.
import extra/tui { Frame }
import ./cards { Future }
import ./paint { card_name, column, players_row, run }
import ./seating { ChildSeat }
import ./sight { Sight }

// `hopes` are yours.
pub fn draw(edit page: Frame, seen: Sight, hopes: Future) {
  // You're told that you watch the child who isn't watching you.
  claim draw_whom_you_watch called
  claim before draw_whom_you_watch(_, name) {
    every seat: ChildSeat {
      if seat != seen.ground.watchers.yours { name == seen.playmates.at(seat).title }
    }
  }

  draw_your_hopes(edit page, seen, hopes)
  draw_whom_you_watch(edit page, seen.names()[seen.ground.watchers.child_you_watch()])
}

fn draw_your_hopes(edit page: Frame, seen: Sight, hopes: Future) {
  page.put(2, players_row, "♥ You secretly hope for", paint.hope)
  circle = seen.ground.position.circle
  for card in hopes.cards() {
    runs = if circle.standing.has(card) {
      [card_name(card), run(if circle.is_safe(card) { " ★" } else { "" }, paint.hope)]
    } else {
      [run(card.title, paint.crossed_out), run(" ✗", paint.faint)]
    }

    page.put_row(column(card.kind), players_row, runs)
  }
}

fn draw_whom_you_watch(edit page: Frame, name: Str) {
  words = "You're watching {name}"
  page.put(paint.page_width - 1 - words.size, 0, words, paint.strong)
}
