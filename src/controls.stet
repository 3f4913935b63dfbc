// What each key and timer does.
import extra/term_ui as ui
import ./app { App }
import ./keys { is_pressed }
import ./picker { Step }
import ./round { Round }
import ./seating { seat_count }

pub fn handle_events(edit state: App) {
  // No key or timer changes the game as you start looking back, while you do, or as you stop.
  claim if old state.recalled_count is not none or state.recalled_count is not none {
    state.has_same_games(old state)
  }

  if is_pressed(:char('?')) {
    state.open_rules = if state.open_rules is none { :playing } else { none }
  }

  if state.open_rules is not none { return handle_rules(edit state) }
  if state.recalled_count is some(number) { return handle_recap(edit state, number) }
  if is_pressed(:char('l')) { return state.look_back(state.counts_finished()) }

  match edit state.scene {
    :wishing(wished) => if pressed_step() is some(step) and wished.choose(step) is some(hopes) {
      state.start_game(hopes)
    }
    :playing(current) if current.stage is :over(_) => if is_pressed(:char('n')) {
      state.deal_again()
    }
    :playing(current) if current.stage is :betting(_) => if pressed_step() is some(step) {
      current.bet(step)
    }
    :playing(current) => handle_round(edit current)
  }
}

fn handle_rules(edit state: App) {
  if is_pressed(:left) { state.open_rules = :playing }
  if is_pressed(:right) { state.open_rules = :watching }
  if is_pressed(:enter) or is_pressed(:char(' ')) or is_pressed(:escape) { state.open_rules = none }
}

fn handle_recap(edit state: App, number: Size) {
  if is_pressed(:left) { state.look_back(number - 1) }
  if is_pressed(:right) { state.look_back(number + 1) }
  if is_pressed(:up) { state.look_back(number - seat_count) }
  if is_pressed(:down) { state.look_back(number + seat_count) }
  if is_pressed(:char('l')) or is_pressed(:escape) { state.stop_looking_back() }
}

fn handle_round(edit current: Round) {
  if pressed_number() is some(number) { current.pick(number) }
  if is_pressed(:right) { current.aim(:clockwise) }
  if is_pressed(:left) { current.aim(:anticlockwise) }
  if is_pressed(:down) or is_pressed(:up) { current.try_another_way() }
  if is_pressed(:enter) { current.confirm() }
  if is_pressed(:char(' ')) { current.skip() }

  // Each beat needs a timer of its own, and a timer is known by its name.
  beat = if current.stage is :chanting(_, beats_said) { "{beats_said}" } else { "over" }
  if current.pause() is some(pause)
      and ui.after("count {current.game.ground.turns.size} {beat}", pause) {
    current.advance()
  }
}

fn pressed_step() -> Step? {
  if is_pressed(:up) or is_pressed(:left) { return :move_cursor(-1) }
  if is_pressed(:down) or is_pressed(:right) { return :move_cursor(1) }
  if is_pressed(:backspace) { return :go_back }
  if is_pressed(:enter) { return :pick_at_cursor }
  :pick(try pressed_number())
}

fn pressed_number() -> Int? {
  var pressed: Int? = none
  for digit in "123456".chars {
    if is_pressed(:char(digit)) { pressed = Int(digit) - Int('0') }
  }

  pressed
}

pub fn handle_quitting(edit state: App) {
  // Q is just below the keys that pick phrases, so one slip mustn't lose a game.
  if is_pressed(:char('q')) {
    if state.is_mid_game() { state.is_leaving = true } else { ui.quit() }
  }

  if state.is_leaving { ask_before_leaving(edit state) }
}

fn ask_before_leaving(edit state: App) {
  ui.dialog("leave", "Go home before your fortune is told?", () => {
    if is_pressed(:char('y'), help: "go home") { ui.quit() }
    if is_pressed(:char('n'), help: "keep playing") or is_pressed(:escape) {
      state.is_leaving = false
    }

    ui.key_help()
  })
}
