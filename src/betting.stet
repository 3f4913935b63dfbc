// Draws the questions about your bets, which follow the last count.
import extra/tui { Frame }
import ./cards { Future }
import ./news
import ./paint { run }
import ./picker { Picker }
import ./question { Question }
import ./reminders
import ./ring
import ./sight { Sight }

// `hopes` are yours.
pub fn draw(edit page: Frame, seen: Sight, hopes: Future, bets: Picker) {
  // You're always reminded whom you watch.
  claim reminders.draw called
  claim before reminders.draw(_, shown, _) { shown == seen }

  // The finger follows the cursor, in a circle that has no beats or ! marks.
  claim ring.draw called and news.draw called
  claim before ring.draw(_, ground, _, marks) {
    ground == seen.ground
      and marks.finger == bets.card_at_cursor()
      and marks.path.is_empty()
      and marks.threatened.is_empty()
  }

  child = seen.names()[seen.ground.watchers.child_you_watch()]
  kind = bets.kind().name
  asked = Question {
    heading: run("Which {kind} did {child} secretly hope for?", paint.strong),
    verb: "bet",
    picker: bets,
    hopes: hopes.cards(),
  }

  asked.draw(edit page, seen.ground, seen.names())

  titles = bets.picked.map(card => "the {card.title}").join(" and ")
  so_far = if bets.picked.is_empty() { "" } else { "So far: {titles}. " }
  news.draw(
    edit page,
    [run("Bet on {child}'s {kind}. ", paint.strong), run("It may be a card that's out.")],
    [run("{so_far}Choosing the pet locks all three.")],
  )
  reminders.draw(edit page, seen, hopes)
}
