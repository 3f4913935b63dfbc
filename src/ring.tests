import math
import random
import ./helpers/fixtures
import ./rhyme { Rhyme }

fn drawn(ground: Playground, marks: Marks = Marks {}) -> Text {
  var page = paint.new_page()
  draw(edit page, ground, ["You", "Mina", "Alfie"], marks)
  page.text()
}

test "no card covers another" {
  text = drawn(fixtures.ground())
  for card in fixtures.ground().dealt { expect text.count(card.title) == 1 }
  expect text.count(each("╭", "╮", "╰", "╯")) == 15
}

expect Card.all.all(card => card.title.size <= 10)

test "a gap says who made it, and the latest is where the count starts" {
  var ground = fixtures.ground()
  ground.play(:add(:pop))
  ground.play(:remove(:pop))
  text = drawn(ground)
  expect text.count("╭") == 13 and text.count("◂") == 1
  expect text.contains("✗ You") and text.contains("✗ Mina")
}

test "a hope, a threat, the finger and the last of a kind are each marked" {
  ground = Playground.new([:spy, :baker, :boot, :cat, :owl], Rhyme.new([]), 0, 1)
  text =
    drawn(ground, Marks { hopes: [:cat], threatened: [:cat], finger: :baker, path: [:spy, :baker] })
  expect text.count(each("╭─pet──! ♥ ╮", "┗━━━━2━━━━━┛", "╚═══safe═══╝")) == 1
}

test "no mark hides another, or the card's kind" {
  (card, top) = each((Card.baker, "╭─job──!◆♥ ╮"), (Card.igloo, "╭─home─!◆♥ ╮"))
  text = drawn(fixtures.ground(), Marks { hopes: [card], threatened: [card], spared: [card] })
  expect text.count(top) == 1
}

expect beat_numbers(:cat, [:cat, :owl, :cat]) == "1,3"
expect beat_numbers(:cat, List.filled(24, Card.cat)) == "…22,23,24"

// Returns how far clockwise from twelve o'clock this card's title is drawn, from 0 to 1.
fn bearing(screen: Str, card: Card) -> F64 {
  lines = screen.lines()
  row = lines.find_where(line => line.contains(card.title)) else panic("every card is drawn")
  column = lines[row].cut_text(card.title).0.char_count() + card.title.size / 2
  turns = F64(column - paint.page_width / 2).atan2(F64(8 - row)) / math.tau
  turns - turns.floor()
}

test "the cards are drawn clockwise from twelve o'clock, in the order that they're counted" {
  ground = fixtures.ground()
  screen = drawn(ground)
  counted = ground.position.circle.standing
  expect counted.reversed().sorted_by(card => bearing(screen, card)) == counted
}

test "after any counts, the next one starts beside the gap that's marked, and goes round in order" (
  seed: u32,
) {
  var rng = random.new(seed)
  var ground = playground.deal(edit rng, 0, 1)
  while not ground.position.circle.is_settled() {
    moves = ground.position.rhyme.moves()
    move = moves[rng.below(moves.size)]
    out = ground.position.landing(move)
    ground.play(move)

    screen = drawn(ground)
    lines = screen.lines()
    row = lines.find_where(line => line.contains("◂ start ▸")) else panic("a gap is marked")
    column = lines[row].cut_text("◂").0.char_count()
    expect (lines[row + 1].cut_text(out.title).0.char_count() - column).abs() <= 4

    standing = ground.position.circle.standing
    expect screen.count("╭") + screen.count("╔") == standing.size
    expect standing == standing.reversed().sorted_by(card => {
      turns = bearing(screen, card) - bearing(screen, out)
      turns - turns.floor()
    })
  }
}
