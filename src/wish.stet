// Choosing your three hopes, one kind at a time, before a game.
import extra/tui { Frame, Style }
import ./cards { Card, Future, Kind }
import ./children { Child, Playmates }
import ./paint { run }
import ./playground { Playground }
import ./ring { Marks }

pub type Wish { pub readonly ground: Playground, picked: List<Card> = [], cursor: Size = 0 }
  // You pick a job and then a home, each from the circle.
  claim @picked.size < Kind.all.size
  claim every at, card in @picked { card.kind == Kind.all[at] and @ground.dealt.has(card) }
  // Choosing leaves no mark on the playground, which the children will see.
  claim every method { @ground == old @ground }

pub fn Wish.new(take ground: Playground) -> Wish { Wish { ground } }

fn Wish.kind(self) -> Kind { Kind.all[@picked.size] }
fn Wish.options(self) -> List<Card> { cards.of_kind(@ground.dealt, @kind()) }

pub fn Wish.move_cursor(edit self, rows: Int) {
  @cursor = (@cursor + rows).floor_mod(@options().size)
}

pub fn Wish.cursor_number(self) -> Int { @cursor + 1 }

// Picks the card with this number, and returns your hopes if that completes them.
pub fn Wish.pick(edit self, number: Int) -> Future? {
  // Your hopes are the three cards that you picked, and a number with no card does nothing.
  spec chosen = (old self).options().get(number - 1)
  claim match (chosen, result) {
    (some(card), some(hopes)) => hopes.cards() == old @picked + [card]
    (some(card), none) => @picked == old @picked + [card]
    (none, _) => result is none and @picked == old @picked
  }

  card = try @options().get(number - 1)
  if @picked is [job, home] { return Future { job, home, pet: card } }
  @picked.push(card)
  @cursor = 0
  none
}

pub fn Wish.go_back(edit self) {
  _ = @picked.pop()
  @cursor = 0
}

pub fn Wish.draw(self, edit page: Frame, playmates: Playmates) {
  // You're always told who's watching you, and it's the child in the watcher's seat.
  claim draw_watcher called
  claim before draw_watcher(_, child) { child == playmates[@ground.your_watcher - 1] }

  options = @options()
  ring.draw(edit page, @ground, [], Marks { hopes: @picked, finger: options[@cursor] })
  paint.centered(edit page, 5, [
    run("♥ Which {@kind().name} do you secretly hope for?", paint.hope),
  ])
  for at, card in options {
    style = Style { color: paint.color(card.kind), bold: true, reverse: at == @cursor }
    page.put(32, 7 + at, " {at + 1}  {card.title.pad_end(11)}", style)
  }

  paint.centered(edit page, 18, [
    run("Keep your three hopes in the circle, and don't let on which they are."),
  ])
  for at, child in playmates {
    lead = if at == 0 { "You're playing with " } else { "and with " }
    paint.centered(edit page, 20 + at, [
      run(lead),
      run(child.title, paint.strong),
      run(", who {child.nature}"),
    ])
  }

  draw_watcher(edit page, playmates[@ground.your_watcher - 1])
  paint.key_help(edit page, [
    ("1-5", "choose"),
    ("↑↓", "move"),
    ("Enter", "choose"),
    ("Backspace", "back"),
    ("?", "rules"),
    ("q", "quit"),
  ])
}

fn draw_watcher(edit page: Frame, watcher: Child) {
  paint.centered(edit page, 22, [
    run("◉ Your watcher is {watcher.title}", paint.strong),
    run(", whose final guesses count in a tie."),
  ])
}
