import ./cards { Card }

test "every fortune names its three cards, and shows all of their verses and pictures" {
  for fortune in cards.futures(Card.all) {
    text = draw(fortune).text()
    expect text.contains("═ YOUR FORTUNE ═") and text.count("║") == 2 * (height - 2)
    expect Card.all.filter(card => text.contains(card.title)) == fortune.cards()
    for card in fortune.cards() {
      expect faces.verse(card).all(line => text.contains(line))
      expect faces.picture(card).all(line => text.contains(line))
    }
  }
}
