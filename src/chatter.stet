// Draws all that the children say: their whispers, taunts and rows of guesses. The code that
// chooses their words is handed nobody's hopes, and nor is it handed the page, which shows yours.
import extra/tui { Frame, Run }
import ./cards { Card, Kind }
import ./gossip { Guess }
import ./paint { card_name, column, news_row, players_row, run }
import ./seating { ChildSeat, child_seats, you }
import ./sight { Sight }

pub fn draw(edit page: Frame, seen: Sight, guesses: [Guess]) {
  // Their words are always drawn, and are the same whatever is on the page.
  claim paint.centered.calls.size == 1 and Frame.put_frame.calls.size == 1
  claim before paint.centered(_, _, runs, _) { runs == remark(seen, guesses) }
  claim before Frame.put_frame(_, _, _, rows) { identical(rows, guess_rows(seen, guesses)) }

  paint.centered(edit page, news_row + 1, remark(seen, guesses))
  page.put_frame(0, players_row + 1, guess_rows(seen, guesses))
}

// The news needs that row during a preview, a result or your bets.
fn remark(seen: Sight, guesses: [Guess]) -> List<Run> {
  match seen.stage {
    :choosing(_) if seen.proposal() is none => whisper(seen, guesses)
    :chanting(move, _) => taunt(seen, guesses, seen.ground.position.landing(move))
    :choosing(_) | :counted(_) | :betting(_) | :over(_) => []
  }
}

// One child tells on the other, with their surest guess about a card that you could still spoil.
fn whisper(seen: Sight, guesses: [Guess]) -> List<Run> {
  counted = seen.ground.position.circle.counted()
  tales = guesses.filter(guess => guess.about != you and counted.has(guess.card))
  tale = tales.max_by(guess => guess.percent) else return []
  names = seen.names()
  [
    run("{names[tale.guesser]} whispers, “I think {names[tale.about]} wants the "),
    card_name(tale.card),
    run(".”"),
  ]
}

// A child crows when they're aiming at what they take to be someone's hope.
fn taunt(seen: Sight, guesses: [Guess], target: Card) -> List<Run> {
  speaker = seen.ground.to_move
  hunch =
    guesses.first_where(guess => guess.guesser == speaker and guess.card == target) else return []
  who_wants = if hunch.about == you { "you want" } else { "{seen.names()[hunch.about]} wants" }

  [
    run("“I bet {who_wants} that "),
    card_name(target),
    run(". {seen.playmates.at(speaker).taunt()}”"),
  ]
}

fn guess_rows(seen: Sight, guesses: [Guess]) -> Frame {
  var rows = Frame.new((paint.page_width, child_seats.size))
  for row, seat in child_seats { draw_guesses(edit rows, row, seen, guesses, seat) }
  rows
}

fn label(seen: Sight, seat: ChildSeat) -> List<Run> {
  name = seen.names()[seat]
  if seat == seen.ground.watchers.yours {
    [run("◉ {name} (watcher)", paint.strong), run(" bets")]
  } else {
    [run("  {name}", paint.strong), run(" bets you want")]
  }
}

fn draw_guesses(edit rows: Frame, row: Int, seen: Sight, guesses: [Guess], seat: ChildSeat) {
  rows.put_row(2, row, label(seen, seat))
  theirs = guesses.filter(guess => guess.guesser == seat and guess.about == you)
  for kind in Kind.all {
    runs: List<Run> = if theirs.first_where(guess => guess.card.kind == kind) is some(named) {
      is_standing = seen.ground.position.circle.standing.has(named.card)
      title = if is_standing {
        card_name(named.card)
      } else {
        run(named.card.title, paint.crossed_out)
      }

      [title, run(" {named.percent}%", paint.faint)]
    } else {
      [run("no idea", paint.faint)]
    }

    rows.put_row(column(kind), row, runs)
  }
}
