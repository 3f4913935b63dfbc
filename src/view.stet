// What the screen shows.
import extra/term_ui as ui
import extra/tui { Frame }
import ./app { App }
import ./board
import ./chatter
import ./controls
import ./ending
import ./paint { page_height, page_width }
import ./recap
import ./rules
import ./seating { you }
import ./wish { Wish }

// This runs again after every key or timer, so change the state only inside a handler.
pub fn show(edit state: App) {
  ui.with_size((columns, rows) => {
    // The game waits while it can't be seen.
    if columns < page_width or rows < page_height {
      return ui.text(
        "The circle needs {page_width} columns and {page_height} rows. Make the window bigger, or press q to quit."
      )
    }

    if not state.is_leaving { controls.handle_events(edit state) }
    ui.canvas((edit frame) => {
      frame.put_frame((columns - page_width) / 2, (rows - page_height) / 2, draw(state))
    })
  })

  controls.handle_quitting(edit state)
}

fn draw(state: App) -> Frame {
  // What the children say comes from the sight and the guesses alone. It's drawn whenever the board
  // is, and over it, so your hopes can't choose it or hush it.
  claim before chatter.draw(_, seen, guesses) {
    state.scene is :playing(current) and seen == current.sight() and guesses == current.guesses
  }

  claim if state.open_rules is none
      and state.recalled_count is none
      and state.scene is :playing(current)
      and current.stage is not :over(_) {
    board.draw called and chatter.draw called
  }

  claim before board.draw(_, seen, hopes) {
    state.scene is :playing(current)
      and seen == current.sight()
      and hopes == current.game.your_hopes
      and chatter.draw never called
  }

  // You wish with this game's watcher in view, and the children that you'll play.
  claim if state.open_rules is none and state.scene is :wishing(_) { Wish.draw called }
  claim before Wish.draw(shown, _, playmates) {
    state.scene is :wishing(wished)
      and shown.ground == wished.ground
      and playmates == state.playmates
  }

  // Looking back shows the count that you stepped to, from this game.
  claim if state.open_rules is none
      and state.recalled_count is not none
      and state.scene is :playing(_) {
    recap.draw called
  }

  claim before recap.draw(_, seen, number, _) {
    state.scene is :playing(current) and seen == current.sight() and state.recalled_count == number
  }

  // It shows what that count's player played for in this game, unless that's a child and your bets
  // aren't locked.
  claim before recap.draw(_, _, number, hopes) {
    state.scene is :playing(current)
      and current.game.ground.turns.get(number - 1) is some(turn)
      and if turn.seat == you or current.stage is :over(_) {
        hopes == current.game.hopes_of(turn.seat)
      } else {
        hopes is none
      }
  }

  // The ending shows this game's outcome, under its players' names.
  claim before ending.draw(_, names, outcome, _) {
    state.scene is :playing(current)
      and current.outcome() == outcome
      and names == current.sight().names()
  }

  var page = paint.new_page()
  if state.open_rules is some(topic) {
    rules.draw(edit page, topic)
    return page
  }

  page.put(0, 0, "Tinker, Tailor, Astronaut", paint.faint)
  match state.scene {
    :wishing(wished) => wished.draw(edit page, state.playmates)
    :playing(current) if state.recalled_count is some(number) => {
      player = current.game.ground.turns[number - 1].seat
      recap.draw(edit page, current.sight(), number, current.known_hopes(player))
    }
    :playing(current) if current.stage is :over(_) => {
      outcome = current.outcome() else panic("the game is over")
      ending.draw(edit page, current.sight().names(), outcome, state.outcomes())
    }
    :playing(current) => {
      seen = current.sight()
      board.draw(edit page, seen, current.game.your_hopes)
      chatter.draw(edit page, seen, current.guesses)
    }
  }

  page
}

// Until your bets are locked, no screen depends on the children's hopes. That includes each
// preview, chant, result and bet, and every cell's style.
pub proof fn screen_hides_childrens_hopes(state: App, other_state: App) {
  require state.scene is :playing(one)
    and other_state.scene is :playing(other)
    and one.stage is not :over(_)
    and one.sight() == other.sight()
    and one.game.your_hopes == other.game.your_hopes
  require state.open_rules == other_state.open_rules
  require state.recalled_count == other_state.recalled_count

  claim if draw(state) returns page and draw(other_state) returns other_page {
    identical(page, other_page)
  }
}
