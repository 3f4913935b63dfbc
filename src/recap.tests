import ./cards { Kind }
import ./children { Child }

test "the longest line of hopes fits the page" {
  name =
    Child.all.map(child => child.title).max_by(title => title.size) else panic("there are some")
  longest = Fate.all.max_by(left => left.words.size) else panic("there are some")
  hopes = Kind.all.filter_map(kind => cards.of_kind(Card.all, kind).max_by(card => card.title.size))

  var page = paint.new_page()
  draw_fates(edit page, "{name}'s", hopes.map(hope => (hope, longest)))
  expect page.text().trim()
    == "♥ Alfie's hopes: Astronaut sheltered, Lighthouse sheltered, Dragon sheltered"
}
