// Draws the circle of cards. Nothing here is told by color alone.
import extra/tui { Frame, Style }
import ./cards { Card }
import ./paint { Area, Border, run }
import ./playground { Playground }

// The top left corner of each card, clockwise from twelve o'clock.
const corners = [
  (41, 0),
  (54, 1),
  (64, 4),
  (67, 7),
  (65, 10),
  (60, 13),
  (47, 14),
  (34, 14),
  (21, 14),
  (8, 13),
  (3, 10),
  (1, 7),
  (4, 4),
  (14, 1),
  (27, 0),
]

pub const threat_mark = run("!", paint.danger)
pub const spared_mark = run("◆", paint.strong)

// `path` has the card under each beat so far. `threatened` is what the next player could reach.
pub data Marks {
  hopes: List<Card> = [],
  finger: Card? = none,
  path: List<Card> = [],
  in_reach: List<Card> = [],
  threatened: List<Card> = [],
  spared: List<Card> = [],
}

// `names` is by seat.
pub fn draw(edit page: Frame, ground: Playground, names: [Text], marks: Marks) {
  for place, card in ground.dealt {
    area = Area { left: corners[place].0, top: corners[place].1, width: 12, height: 3 }
    if ground.turns.find_where(turn => turn.knocked_out() == card) is some(at) {
      is_start = at == ground.turns.size - 1
      draw_gap(edit page, area, card, names[ground.turns[at].seat], is_start, marks)
    } else {
      draw_card(edit page, area, card, ground.position.circle.is_safe(card), marks)
    }
  }

  if ground.turns.is_empty() { paint.centered(edit page, 1, [run("◂▸", paint.strong)]) }
}

fn draw_gap(edit page: Frame, area: Area, card: Card, culprit: Str, is_start: Bool, marks: Marks) {
  if is_start {
    paint.centered(edit page, area.top, [run("◂ start ▸", paint.strong)], area.middle())
  }

  style = Style { ..paint.crossed_out, reverse: marks.finger == card }
  paint.centered(edit page, area.top + 1, [run(card.title, style)], area.middle())
  paint.centered(edit page, area.bottom(), [run("✗ {culprit}", paint.faint)], area.middle())
}

fn draw_card(edit page: Frame, area: Area, card: Card, is_safe: Bool, marks: Marks) {
  has_finger = marks.finger == card
  style = Style { color: paint.color(card.kind) }
  border: Border = if is_safe { :double } else if has_finger { :thick } else { :thin }
  paint.outline(edit page, area, border, style)

  page.put(area.left + 2, area.top, card.kind.name, style)

  // The heart comes first, since the spared mark takes the space before it.
  if marks.hopes.has(card) { page.put(area.left + 8, area.top, " ♥ ", paint.hope) }
  if marks.threatened.has(card) { page.put_row(area.left + 7, area.top, [threat_mark]) }
  if marks.spared.has(card) { page.put_row(area.left + 8, area.top, [spared_mark]) }

  inside = area.width - 2
  title = card.title.pad_start((inside + card.title.size) / 2).pad_end(inside)
  page.put(area.left + 1, area.top + 1, title, Style { ..style, bold: true, reverse: has_finger })

  note = if is_safe {
    "safe"
  } else if marks.in_reach.has(card) {
    "in reach"
  } else {
    beat_numbers(card, marks.path)
  }

  paint.centered(edit page, area.bottom(), [run(note)], area.middle())
}

// Lists the beats that fall on a card, or as many of the last as there's room for.
fn beat_numbers(card: Card, path: [Card]) -> Text {
  var numbers = List<Text>()
  for at, touched in path {
    if touched == card { numbers.push("{at + 1}") }
  }

  (if numbers.size > 3 { "…" } else { "" }) + numbers.last_items(3).join(",")
}
