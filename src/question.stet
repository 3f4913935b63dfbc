// Draws a question about a hope or a bet: the circle, a heading, the cards on offer and the keys.
import extra/tui { Frame, Run, Style }
import ./cards { Card }
import ./paint
import ./picker { Picker }
import ./playground { Playground }
import ./ring { Marks }

const heading_row = 5
const options_row = 7
const options_column = 32

// `verb` is what the row of keys calls answering, and `hopes` are the cards that have a heart.
pub data Question { heading: Run, verb: Str, picker: read Picker, hopes: List<Card> }

// `names` is by seat.
pub fn Question.draw(self, edit page: Frame, ground: Playground, names: [Text]) {
  finger = @picker.card_at_cursor()
  ring.draw(edit page, ground, names, Marks { hopes: @hopes, finger })
  paint.centered(edit page, heading_row, [@heading])
  for at, card in @picker.options() {
    style = Style { color: paint.color(card.kind), bold: true, reverse: card == finger }
    page.put(options_column, options_row + at, " {at + 1}  {card.title.pad_end(11)}", style)
  }

  keys: List<(Str, Str)> = [("1-5", @verb), ("↑↓", "move"), ("Enter", @verb), ("Backspace", "back")]
  paint.game_key_help(edit page, keys, can_look_back: not ground.turns.is_empty())
}
