// Draws the end of a game: the fortune, everyone's hopes, your bets and who won.
import extra/tui { Frame, Run }
import ./cards { Card }
import ./outcome { Outcome }
import ./paint { card_name, run }
import ./seating { Seat, Watchers, seats, you }
import ./slip

const verdict_row = slip.height + 1

// `names` is by seat, and `outcomes` has every game so far, including this one.
pub fn draw(edit page: Frame, names: [Text], outcome: Outcome, outcomes: [Outcome]) {
  page.put_frame((paint.page_width - slip.width) / 2, 1, slip.draw(outcome.fortune))
  paint.centered(edit page, verdict_row, [run(verdict(outcome, names), paint.hope)])
  for seat in seats {
    row = verdict_row + 1 + seat
    page.put_row(2, row, [run(names[seat], paint.strong), run(" hoped for")])
    for at, hope in outcome.hopes[seat].cards() {
      page.put_row(19 + 17 * at, row, scored_hope(outcome, seat, hope))
    }

    if outcome.has_extra_star(seat) { page.put(66, row, "+★", paint.hope) }
    wins = outcomes.count(played => played.winners().has(seat))
    page.put(70, row, wins.with_noun("win", "wins"), paint.plain)
  }

  paint.centered(edit page, verdict_row + 4, [run(who_watched_whom(outcome.watchers, names))])
  paint.centered(edit page, verdict_row + 5, [run(your_bets(outcome, names))])
  paint.centered(edit page, verdict_row + 6, [run(extra_stars(outcome, names), paint.hope)])
  paint.centered(edit page, verdict_row + 7, [
    run("★ came true    ✗ knocked out    (in brackets) kept secret", paint.faint),
  ])
  paint.key_help(edit page, [
    ("n", "new game"),
    ("l", "look back"),
    ("?", "rules"),
    ("q", "quit, and keep your fortune"),
  ])
}

// Shows whether a hope came true, and whether it was kept secret.
fn scored_hope(outcome: Outcome, seat: Seat, hope: Card) -> List<Run> {
  title = if outcome.is_secret(seat, hope) { "({hope.title})" } else { " {hope.title}" }
  if not outcome.fortune.has(hope) { return [run("✗ {title}", paint.faint)] }
  [run("★ ", paint.hope), Run { ..card_name(hope), text: title }]
}

fn who_watched_whom(watchers: Watchers, names: [Text]) -> Text {
  sentences = [you, watchers.watched_by(you), watchers.watcher_of(you)].map(seat => {
    watched = if seat == you { "you" } else { names[seat] }
    "{names[watchers.watcher_of(seat)]} watched {watched}."
  })

  sentences.join(" ")
}

fn your_bets(outcome: Outcome, names: [Text]) -> Text {
  child = outcome.watchers.watched_by(you)
  bets = outcome.your_bets.cards().map(bet => {
    if outcome.hopes[child].has(bet) { "{bet.title} is right" } else { "{bet.title} is wrong" }
  })

  "Your bets on {names[child]}: {bets.join(", ")}."
}

fn extra_stars(outcome: Outcome, names: [Text]) -> Text {
  match seats.filter(seat => outcome.has_extra_star(seat)) {
    [] => ""
    [earner] => {
      earns = if earner == you { "You earn" } else { "{names[earner]} earns" }
      watched = outcome.watchers.watched_by(earner)
      whose = if watched == you { "your" } else { "{names[watched]}'s" }
      "{earns} an extra star for naming all three of {whose} hopes."
    }
    [first, second] =>
      "{names[first]} and {names[second]} each earn an extra star for naming all three hopes."
    else => "You all earn an extra star for naming all three hopes."
  }
}

fn verdict(outcome: Outcome, names: [Text]) -> Text {
  match outcome.winners() {
    [winner] => {
      is_close = seats.count(seat => outcome.stars(seat) == outcome.stars(winner)) > 1
      wins = if winner == you { "You win" } else { "{names[winner]} wins" }
      if is_close { "{wins}, by keeping more secrets!" } else { "{wins}!" }
    }
    [first, second] => "{names[first]} and {names[second]} share the win!"
    else => "You all share the win!"
  }
}
