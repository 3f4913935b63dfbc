// The styles and drawing helpers that every screen shares.
import extra/tui { Color, Frame, Run, Style }
import ./cards { Card, Kind }

// Every screen is drawn on a page of this size.
pub const page_width = 80
pub const page_height = 24

// The news has two rows, and below it each player has one, with a column for each kind.
pub const news_row = 17
pub const players_row = 20
pub fn column(kind: Kind) -> Int { 28 + 17 * Int(kind) }

pub const plain = Style {}
pub const faint = Style { dim: true }
pub const crossed_out = Style { dim: true, strike: true }
pub const strong = Style { bold: true }
pub const hope = Style { color: :magenta, bold: true }
pub const danger = Style { color: :red, bold: true }

pub table color(kind: Kind) -> Color {
  :job  => :yellow
  :home => :cyan
  :pet  => :green
}

pub fn run(text: Str, style: Style = plain) -> Run { Run { text, style } }

pub fn card_name(card: Card) -> Run {
  run(card.title, Style { color: color(card.kind), bold: true })
}

pub fn new_page() -> Frame { Frame.new((page_width, page_height)) }

pub fn centered(edit page: Frame, row: Int, runs: [Run], middle: Int = page_width / 2) {
  page.put_row(middle - tui.row_width(runs).ceil_div(2), row, runs)
}

pub table Border | top: (Str, Str) | bottom: (Str, Str) | across: Str | side: Str {
  thin           | ("╭", "╮")      | ("╰", "╯")         | "─"         | "│"
  thick          | ("┏", "┓")      | ("┗", "┛")         | "━"         | "┃"
  double         | ("╔", "╗")      | ("╚", "╝")         | "═"         | "║"
}

pub data Area { left: Int, top: Int, width: Size, height: Size }

pub fn Area.middle(self) -> Int { @left + @width / 2 }
pub fn Area.bottom(self) -> Int { @top + @height - 1 }

pub fn outline(edit page: Frame, area: Area, border: Border, style: Style) {
  across = border.across.repeat(area.width - 2)
  page.put(area.left, area.top, "{border.top.0}{across}{border.top.1}", style)
  for row in area.top + 1..area.bottom() {
    page.put(area.left, row, border.side, style)
    page.put(area.left + area.width - 1, row, border.side, style)
  }

  page.put(area.left, area.bottom(), "{border.bottom.0}{across}{border.bottom.1}", style)
}

// Lists each key and what it does, on the bottom row.
pub fn key_help(edit page: Frame, keys: [(Str, Str)]) {
  runs = keys.flat_map(((key, action)) => [run(" {key}", strong), run(" {action} ", faint)])
  centered(edit page, page_height - 1, runs)
}

// Lists a screen's own keys, and then those that work throughout a game.
pub fn game_key_help(edit page: Frame, take keys: List<(Str, Str)>, can_look_back: Bool = false) {
  if can_look_back { keys.push(("l", "look back")) }
  key_help(edit page, keys + [("?", "rules"), ("q", "quit")])
}
