// Draws the two pages that say how to play.
import extra/tui { Frame }
import ./paint { run }

pub type Topic = playing | watching

const playing_sections: List<(Text, Text)> = [
  (
    "Hope",
    "Secretly choose a job, a home and a pet from the circle. Two children do the same, and may happen to want what you do.",
  ),
  (
    "Rhyme",
    "On your turn, add a spare phrase to the rhyme, remove a line, or swap the two. Each ● is a beat, and each ⇄ reverses the whole count. Pick phrases by number, or aim with ← and →.",
  ),
  (
    "Count",
    "The rhyme counts on from the last gap, a card to each beat, and knocks out the card on its last. The last card of a kind is safe, and the count skips it.",
  ),
  (
    "Bluff",
    "The children see which cards you spare and which you keep out of reach, and go after what they think you want. They can't peek, so fuss over a decoy.",
  ),
  (
    "Win",
    "The last three cards are your fortune. Each hope that comes true earns a ★, and the most stars win. A tie goes to whoever has the most hopes that their watcher's final guesses miss. You're a watcher too, and can earn an extra ★ by catching a child out. The next page says how.",
  ),
]

const watching_sections: List<(Text, Text)> = [
  (
    "Watch",
    "The children take turns at watching you, a game each. Only your watcher, marked ◉, counts against you. You watch the other child, and that child watches your watcher.",
  ),
  (
    "Bet",
    "After the last count, bet on that child's job, home and pet, out or not. The pet locks all three, and those bets alone decide the child's secrets. Any watcher whose final guesses name all three hopes earns an extra ★. Two earn nothing.",
  ),
  (
    "Look",
    "Press l to look back at this game's counts. A ◆ marks each card that the player spared, and a ! each that they left in reach of the next player. ← and → step through the counts, ↑ and ↓ through that player's, and l or Esc takes you back.",
  ),
  (
    "Hopes",
    "A ♥ marks that player's hopes, and a line says how the count left each: gone, safe, in reach, or sheltered from the next player. A child's are only shown once your bets are locked.",
  ),
  ("Tip", "Children tend to keep their hopes out of the next player's reach."),
]

pub fn draw(edit page: Frame, topic: Topic) {
  title = [
    paint.card_name(:tinker),
    run(", "),
    paint.card_name(:tailor),
    run(", "),
    paint.card_name(:astronaut),
  ]

  paint.centered(edit page, 0, title)
  sections = if topic is :playing { playing_sections } else { watching_sections }
  var row = 2
  for (heading, body) in sections {
    page.put(5, row, heading, paint.hope)
    for line in tui.wrap([run(body)], 63) {
      page.put_row(13, row, line)
      row += 1
    }

    row += 1
  }

  turn = if topic is :playing { ("→", "next page") } else { ("←", "first page") }
  paint.key_help(edit page, [turn, ("Enter", "play"), ("q", "quit")])
}
