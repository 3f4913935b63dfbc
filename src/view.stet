// Puts the page in the middle of the window, and connects the keys to it.
import extra/term_ui as ui
import ./app { App }
import ./controls
import ./paint { page_height, page_width }
import ./screens

// This runs again after every key or timer, so change the state only inside a handler.
pub fn show(edit state: App) {
  ui.with_size((columns, rows) => {
    // The game waits while it can't be seen.
    if columns < page_width or rows < page_height {
      return ui.text(
        "The circle needs {page_width} columns and {page_height} rows. Make the window bigger, or press q to quit."
      )
    }

    if not state.is_leaving { controls.handle_events(edit state) }
    ui.canvas((edit frame) => {
      frame.put_frame((columns - page_width) / 2, (rows - page_height) / 2, screens.draw(state))
    })
  })

  controls.handle_quitting(edit state)
}
