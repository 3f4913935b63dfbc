// Reads cards and marks back from the text of a screen.
import ../cards { Card }
import ../paint { page_width }

// Returns the cards that this text names, in the order of the deck.
pub fn cards_in(text: Str) -> List<Card> { Card.all.filter(card => text.contains(card.title)) }

// Returns the cards that are named after these words, on the same line of the screen.
pub fn cards_after(words: Str, screen: Str) -> List<Card> {
  rest = screen.cut_text(words).1 else return []
  cards_in(rest.cut('\n').0.cut('!').0)
}

// Returns the cards that have this mark above their titles, or below if `rows_down` is 1.
pub fn marked(mark: Char, screen: Str, rows_down: Int = -1) -> Set<Card> {
  ring = screen.lines()[..paint.news_row].map(line => line.pad_end(page_width))
  Set.of(Card.all.filter(card => {
    // The top row has the game's title, which names three cards.
    row = 1 + (ring[1..].find_where(line => line.contains(card.title)) else return false)
    middle = ring[row].cut_text(card.title).0.char_count() + card.title.size.ceil_div(2)
    ring[row + rows_down].char_list()[middle - 5..middle + 5].has(mark)
  }))
}

// Returns the rest of this player's row on the ending.
pub fn hoped_for(name: Str, screen: Str) -> Text {
  rest = screen.cut_text("{name} hoped for").1 else panic("{name} has no row")
  rest.cut('\n').0.words().list().join(" ")
}

// These return the two rows of news, below the circle.
pub fn headline(screen: Str) -> Text { "{screen.lines()[paint.news_row].trim()}" }
pub fn detail(screen: Str) -> Text { "{screen.lines()[paint.news_row + 1].trim()}" }
