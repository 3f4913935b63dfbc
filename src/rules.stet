// Draws the page that says how to play.
import extra/tui { Frame }
import ./paint { run }

const sections: List<(Text, Text)> = [
  (
    "Hope",
    "Secretly choose a job, a home and a pet from the circle. Two children do the same, and may happen to want what you do.",
  ),
  (
    "Rhyme",
    "On your turn, add a spare phrase to the rhyme, remove a line, or swap the two. Each ● is a beat, and each ⇄ reverses the whole count. Pick phrases by number, or aim with ← and →.",
  ),
  (
    "Count",
    "The rhyme counts on from the last gap, a card to each beat, and knocks out the card on its last. The last card of a kind is safe, and the count skips it.",
  ),
  (
    "Bluff",
    "The children see which cards you spare and which you keep out of reach, and go after what they think you want. They can't peek, so fuss over a decoy.",
  ),
  (
    "Win",
    "The last three cards are your fortune. Each hope that comes true earns a ★, and the most stars win. A tie goes to whoever has the most hopes that their watcher's final guesses miss. The children watch each other, and take turns at watching you, a game each. Only your watcher, marked ◉, counts against you.",
  ),
]

pub fn draw(edit page: Frame) {
  title = [
    paint.card_name(:tinker),
    run(", "),
    paint.card_name(:tailor),
    run(", "),
    paint.card_name(:astronaut),
  ]

  paint.centered(edit page, 0, title)
  var row = 2
  for (heading, body) in sections {
    page.put(5, row, heading, paint.hope)
    for line in tui.wrap([run(body)], 63) {
      page.put_row(13, row, line)
      row += 1
    }

    row += 1
  }

  paint.key_help(edit page, [("Enter", "play"), ("q", "quit")])
}
