// The two rows below the circle, which say what's happening.
import extra/tui { Frame, Run }
import ./paint { news_row, run }
import ./rhyme { Move }

pub fn draw(edit page: Frame, headline: [Run], detail: [Run] = []) {
  paint.centered(edit page, news_row, headline)
  paint.centered(edit page, news_row + 1, detail)
}

// Says what this player did to the rhyme.
pub fn deed(name: Str, move: Move) -> List<Run> {
  change = match move {
    :add(spare) => "added “{spare.words()}”"
    :remove(line) => "removed “{line.words()}”"
    :swap(line, spare) => "swapped “{line.words()}” for “{spare.words()}”"
  }

  [run(name, paint.strong), run(" {change}")]
}
