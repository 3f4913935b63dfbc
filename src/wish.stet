// Choosing your three hopes, one kind at a time, before a game.
import extra/tui { Frame }
import ./cards { Future }
import ./children { Child, Playmates }
import ./paint { run }
import ./picker { Picker, Step }
import ./playground { Playground }
import ./question { Question }
import ./seating { ChildSeat, child_seats }

const advice_row = 18
const playmates_row = 19
const watchers_row = 21

pub type Wish { pub readonly ground: Playground, hopes: Picker }
  // You pick from the cards in the circle.
  claim @hopes.dealt == @ground.dealt
  // Choosing leaves no mark on the playground, which the children will see.
  claim every method { @ground == old @ground }

pub fn Wish.new(take ground: Playground) -> Wish {
  // The first question opens with nothing picked or highlighted.
  claim result.hopes.picked.is_empty() and result.hopes.card_at_cursor() is none

  Wish { hopes: Picker.new(ground.dealt), ground }
}

// Returns your hopes if this step completes them.
pub fn Wish.choose(edit self, step: Step) -> Future? { @hopes.apply(step) }

pub fn Wish.draw(self, edit page: Frame, playmates: Playmates) {
  // You're always told that the child in the watcher's seat watches you, and you watch the other.
  claim draw_watchers called
  claim before draw_watchers(_, watcher, watched) {
    every seat: ChildSeat {
      playmates.at(seat) == if seat == @ground.watchers.yours { watcher } else { watched }
    }
  }

  asked = Question {
    heading: run("♥ Which {@hopes.kind().name} do you secretly hope for?", paint.hope),
    verb: "choose",
    picker: @hopes,
    hopes: @hopes.picked,
  }

  asked.draw(edit page, @ground, children.player_names(playmates))
  paint.centered(edit page, advice_row, [
    run("Keep your three hopes in the circle, and don't let on which they are."),
  ])
  for row, seat in child_seats {
    child = playmates.at(seat)
    lead = if row == 0 { "You're playing with " } else { "and with " }
    paint.centered(edit page, playmates_row + row, [
      run(lead),
      run(child.title, paint.strong),
      run(", who {child.nature}"),
    ])
  }

  draw_watchers(
    edit page,
    playmates.at(@ground.watchers.yours),
    playmates.at(@ground.watchers.child_you_watch()),
  )
}

fn draw_watchers(edit page: Frame, watcher: Child, watched: Child) {
  paint.centered(edit page, watchers_row, [
    run("◉ Your watcher {watcher.title}'s", paint.strong),
    run(" final guesses break ties and can earn them an extra star."),
  ])
  paint.centered(edit page, watchers_row + 1, [
    run("You're watching {watched.title}", paint.strong),
    run(", whose hopes you'll bet on at the end."),
  ])
}
