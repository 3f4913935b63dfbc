// Chooses the screen to draw, and hands it only what it may show.
import extra/tui { Frame }
import ./app { App }
import ./betting
import ./board
import ./chatter
import ./ending
import ./outcome { Outcome }
import ./paint
import ./recap
import ./round { Round }
import ./rules
import ./seating { you }
import ./wish { Wish }

pub fn draw(state: App) -> Frame {
  // Unless the rules are open, you're shown the screen for where you've got to.
  claim if state.open_rules is none {
    match state.scene {
      :wishing(_) => Wish.draw called
      :playing(_) if state.recalled_count is not none => draw_recap called
      :playing(current) if current.stage is :over(_) => draw_ending called
      :playing(_) => draw_play called
    }
  }

  // It's drawn from this game, so you wish with its own watcher and children in view.
  claim before Wish.draw(shown, _, playmates) {
    identical(state.scene, :wishing(shown)) and playmates == state.playmates
  }

  claim before draw_recap(_, shown, number) {
    is_playing(state, shown) and state.recalled_count == number
  }

  claim before draw_ending(_, shown, _) { is_playing(state, shown) }
  claim before draw_play(_, shown) { is_playing(state, shown) and draw_play never called }

  // Nothing goes round those functions, whose own claims say what each screen shows.
  claim never uses recap.draw except [draw_recap]
  claim never uses ending.draw except [draw_ending]
  claim never uses board.draw except [draw_play]
  claim never uses betting.draw except [draw_play]
  claim never uses chatter.draw except [draw_play]

  var page = paint.new_page()
  if state.open_rules is some(topic) {
    rules.draw(edit page, topic)
    return page
  }

  page.put(0, 0, "Tinker, Tailor, Astronaut", paint.faint)
  match state.scene {
    :wishing(wished) => wished.draw(edit page, state.playmates)
    :playing(current) if state.recalled_count is some(number) =>
      draw_recap(edit page, current, number)
    :playing(current) if current.stage is :over(_) =>
      draw_ending(edit page, current, state.outcomes())
    :playing(current) => draw_play(edit page, current)
  }

  page
}

spec fn is_playing(state: App, shown: Round) -> Bool { identical(state.scene, :playing(shown)) }

fn draw_recap(edit page: Frame, current: Round, number: Size) {
  // Looking back shows that count, from this game.
  claim recap.draw called
  claim before recap.draw(_, seen, shown, _) { seen == current.sight() and shown == number }

  // It shows what its player played for, unless that's a child and your bets aren't locked.
  claim before recap.draw(_, _, _, hopes) {
    current.game.ground.turns.get(number - 1) is some(turn)
      and if turn.seat == you or current.stage is :over(_) {
        hopes == current.game.hopes_of(turn.seat)
      } else {
        hopes is none
      }
  }

  player = current.game.ground.turns[number - 1].seat
  recap.draw(edit page, current.sight(), number, current.known_hopes(player))
}

fn draw_ending(edit page: Frame, current: Round, outcomes: [Outcome]) {
  // The ending shows this game's outcome, under its players' names.
  claim before ending.draw(_, names, shown, _) {
    current.outcome() == shown and names == current.sight().names()
  }

  latest = current.outcome() else panic("the game is over")
  ending.draw(edit page, current.sight().names(), latest, outcomes)
}

fn draw_play(edit page: Frame, current: Round) {
  // You're shown the board or your bets, with no hopes but your own.
  claim if current.stage is :betting(_) { betting.draw called } else { board.draw called }
  claim before board.draw(_, shown, hopes) {
    shown == current.sight() and hopes == current.game.your_hopes
  }

  claim before betting.draw(_, shown, hopes, shown_bets) {
    shown == current.sight()
      and hopes == current.game.your_hopes
      and current.stage == :betting(shown_bets)
  }

  // What the children say comes from the sight and the guesses alone. It's always drawn, and over
  // the rest, so your hopes can't choose it or hush it.
  claim chatter.draw called
  claim before chatter.draw(_, shown, guesses) {
    shown == current.sight() and guesses == current.guesses
  }

  claim before board.draw { chatter.draw never called }
  claim before betting.draw { chatter.draw never called }

  seen = current.sight()
  if seen.stage is :betting(bets) {
    betting.draw(edit page, seen, current.game.your_hopes, bets)
  } else {
    board.draw(edit page, seen, current.game.your_hopes)
  }

  chatter.draw(edit page, seen, current.guesses)
}

// Until your bets are locked, no screen depends on the children's hopes. That includes each
// preview, chant, result and bet, and every cell's style.
pub proof fn screen_hides_childrens_hopes(state: App, other_state: App) {
  require state.scene is :playing(one)
    and other_state.scene is :playing(other)
    and one.stage is not :over(_)
    and one.sight() == other.sight()
    and one.game.your_hopes == other.game.your_hopes
  require state.open_rules == other_state.open_rules
  require state.recalled_count == other_state.recalled_count

  claim if draw(state) returns page and draw(other_state) returns other_page {
    identical(page, other_page)
  }
}
