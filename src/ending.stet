// Draws the end of a game: the fortune, everyone's hopes and who won.
import extra/tui { Frame }
import ./game { Outcome, seats, you }
import ./paint { card_name, run }
import ./round { Round }
import ./slip

const verdict_row = slip.height + 1

// `outcomes` has every game so far, including this one.
pub fn draw(edit page: Frame, finished: Round, outcome: Outcome, outcomes: [Outcome]) {
  page.put_frame((paint.page_width - slip.width) / 2, 1, slip.draw(outcome.fortune))
  names = finished.game.names()
  paint.centered(edit page, verdict_row, [run(verdict(outcome, names), paint.hope)])
  for seat in seats {
    row = verdict_row + 2 + seat
    page.put_row(3, row, [run(names[seat], paint.strong), run(" hoped for")])
    for at, card in outcome.hopes[seat].cards() {
      came_true = [run("★ ", paint.hope), card_name(card)]
      lost = [run("✗ ", paint.faint), run(card.title, paint.faint)]
      page.put_row(21 + 14 * at, row, if outcome.fortune.has(card) { came_true } else { lost })
    }

    total = outcomes.sum(played => played.stars(seat))
    page.put(64, row, "{total.with_noun("star", "stars")} so far", paint.plain)
  }

  paint.centered(edit page, verdict_row + 6, [run(guessing_report(finished))])
  paint.key_help(edit page, [
    ("n", "new game"),
    ("?", "rules"),
    ("q", "quit, and keep your fortune"),
  ])
}

fn verdict(outcome: Outcome, names: [Text]) -> Text {
  match outcome.winners() {
    [] => "Nobody hoped for any of that!"
    [winner] => if winner == you { "You win!" } else { "{names[winner]} wins!" }
    [first, second] => "{names[first]} and {names[second]} share the win!"
    else => "You all share the win!"
  }
}

fn guessing_report(finished: Round) -> Text {
  names = finished.game.names()
  right = finished.guesses.filter(
    guess => guess.about == you and finished.game.your_hopes.has(guess.card)
  )
  scores = seats.map(seat => right.count(guess => guess.guesser == seat))
  "{names[1]} guessed {scores[1]} of your 3 hopes, and {names[2]} guessed {scores[2]}."
}
