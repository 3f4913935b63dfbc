import ./fixtures
import ./rhyme { Rhyme }

fn drawn(ground: Playground, marks: Marks = Marks {}) -> Text {
  var page = paint.new_page()
  draw(edit page, ground, ["You", "Mina", "Alfie"], marks)
  page.text()
}

test "no card covers another" {
  text = drawn(fixtures.ground())
  for card in fixtures.ground().dealt { expect text.count(card.title) == 1 }
  expect text.count(each("╭", "╮", "╰", "╯")) == 15
}

expect Card.all.all(card => card.title.size <= 10)

test "a gap says who made it, and the latest is where the count starts" {
  var ground = fixtures.ground()
  ground.play(:add(:pop))
  ground.play(:remove(:pop))
  text = drawn(ground)
  expect text.count("╭") == 13 and text.count("◂") == 1
  expect text.contains("✗ You") and text.contains("✗ Mina")
}

test "a hope, a threat, the finger and the last of a kind are each marked" {
  ground = Playground.new([:spy, :baker, :boot, :cat, :owl], Rhyme.new([]), 0)
  text =
    drawn(ground, Marks { hopes: [:cat], threatened: [:cat], finger: :baker, path: [:spy, :baker] })
  expect text.count(each("╭─pet──! ♥ ╮", "┗━━━━2━━━━━┛", "╚═══safe═══╝")) == 1
}

expect beat_numbers(:cat, [:cat, :owl, :cat]) == "1,3"
expect beat_numbers(:cat, List.filled(24, Card.cat)) == "…22,23,24"
