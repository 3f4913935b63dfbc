// Reads the keyboard, on which one key can arrive in more than one way.
import extra/term_ui as ui
import extra/tui { Key }

// Name a letter by its small form. Its capital counts too, so that Caps Lock changes nothing, and
// so does Ctrl-H for Backspace, which is what some terminals send.
pub fn is_pressed(key: Key, help: Str = "") -> Bool {
  ui.is_pressed(key, help: help) or match key {
    :char(letter) if letter is 'a'..='z' => ui.is_pressed(:char(letter.upper_ascii()))
    :backspace => ui.is_pressed(:char('h'), mods: :ctrl)
    else => false
  }
}
