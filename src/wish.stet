// Choosing your three hopes, one kind at a time, before a game.
import extra/tui { Frame }
import ./cards { Future }
import ./children { Child, Playmates }
import ./paint { run }
import ./picker { Picker, Step }
import ./playground { Playground }
import ./ring { Marks }

pub type Wish { pub readonly ground: Playground, hopes: Picker }
  // You pick from the cards in the circle.
  claim @hopes.dealt == @ground.dealt
  // Choosing leaves no mark on the playground, which the children will see.
  claim every method { @ground == old @ground }

pub fn Wish.new(take ground: Playground) -> Wish {
  Wish { hopes: Picker.new(ground.dealt), ground }
}

// Returns your hopes if this step completes them.
pub fn Wish.choose(edit self, step: Step) -> Future? { @hopes.apply(step) }

pub fn Wish.draw(self, edit page: Frame, playmates: Playmates) {
  // You're always told who's watching you, and it's the child in the watcher's seat.
  claim draw_watcher called
  claim before draw_watcher(_, child) { child == playmates[@ground.your_watcher - 1] }

  ring.draw(edit page, @ground, [], Marks { hopes: @hopes.picked, finger: @hopes.card_at_cursor() })
  paint.centered(edit page, 5, [
    run("♥ Which {@hopes.kind().name} do you secretly hope for?", paint.hope),
  ])
  @hopes.draw(edit page)

  paint.centered(edit page, 18, [
    run("Keep your three hopes in the circle, and don't let on which they are."),
  ])
  for at, child in playmates {
    lead = if at == 0 { "You're playing with " } else { "and with " }
    paint.centered(edit page, 20 + at, [
      run(lead),
      run(child.title, paint.strong),
      run(", who {child.nature}"),
    ])
  }

  draw_watcher(edit page, playmates[@ground.your_watcher - 1])
  paint.key_help(edit page, [
    ("1-5", "choose"),
    ("↑↓", "move"),
    ("Enter", "choose"),
    ("Backspace", "back"),
    ("?", "rules"),
    ("q", "quit"),
  ])
}

fn draw_watcher(edit page: Frame, watcher: Child) {
  paint.centered(edit page, 22, [
    run("◉ Your watcher is {watcher.title}", paint.strong),
    run(", whose final guesses count in a tie."),
  ])
}
