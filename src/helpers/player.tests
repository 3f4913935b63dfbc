// Plays the whole program by its keys, in a Session, which runs the view with no terminal.
import extra/term_ui as ui
import extra/tui { Frame }
import ../app { App }
import ../round { Round }
import ../view
import ./keystrokes { play_to_bets }

pub data Player { state: App, session: ui.Session }

pub fn Player.at_opening_rules(seed: u64, size: (Int, Int) = (80, 24)) -> Player {
  Player { state: App.new(seed), session: ui.Session.new(size) }
}

// Starts just past the page of rules.
pub fn Player.new(seed: u64 = 1) -> Player {
  var player = Player.at_opening_rules(seed)
  expect player.press("").contains("Bluff")
  _ = player.press("\r")
  player
}

// Starts at the wish for this game, counting from 1, having played those before it with these bets.
pub fn Player.at_game(seed: u64, number: Int, bets: Str = "111") -> Player {
  var player = Player.new(seed)
  for _ in 1..number {
    _ = player.play_game(bets)
    _ = player.press("n")
  }

  player
}

// Returns the text on the screen after these keys are typed.
pub fn Player.press(edit self, keys: Str) -> Text {
  @session.send_keys(keys)
  @frame().text()
}

pub fn Player.frame(edit self) -> Frame {
  edit state = @state
  @session.render((edit provider) => with ui.View = edit provider { view.show(edit state) })
}

// Lets the next timer run out, and returns the screen that follows.
pub fn Player.wait(edit self) -> Text {
  @session.advance(@session.next_timeout() else panic("the game is waiting for a key"))
  @press("")
}

// Lets the game run by itself until it needs a key.
pub fn Player.watch(edit self) -> Text {
  while @session.next_timeout() is not none { _ = @wait() }
  @press("")
}

pub fn Player.round(self) -> Round {
  :playing(current) = @state.scene else panic("no game is being played")
  current
}

// Takes the first move that aiming finds on each turn, and stops where you're asked to bet.
pub fn Player.play_counts(edit self, hopes: Str = "111") -> Text { @press(hopes + play_to_bets) }

// Returns the ending.
pub fn Player.play_game(edit self, bets: Str = "111") -> Text {
  _ = @play_counts()
  @press(bets)
}
