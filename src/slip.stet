// The printed fortune.
import extra/tui { Frame, Style }
import ./cards { Future }
import ./faces { picture_height, picture_width }
import ./paint { Area, run }

pub const width = 62
pub const height = 14

pub fn draw(fortune: Future) -> Frame {
  var paper = Frame.new((width, height))
  paint.outline(edit paper, Area { left: 0, top: 0, width, height }, :double, paint.plain)
  title = " YOUR FORTUNE "
  paper.put((width - title.size) / 2, 0, title, paint.strong)
  for at, card in fortune.cards() {
    style = Style { color: paint.color(card.kind) }
    for row, line in faces.picture(card) {
      paper.put(3 + at * (picture_width + 1), 1 + row, line, style)
    }

    for row, line in faces.verse(card) {
      paper.put(10 + 2 * row, picture_height + 2 + 2 * at + row, line, style)
    }
  }

  paper
}
