// Draws the rhyme, in the middle of the circle.
import extra/tui { Frame, Run, Style }
import ./circle { Count }
import ./paint { run }
import ./rhyme { Phrase, Rhyme }
import ./sight { Selection }

const left = 20
const top = 4

// Lists the phrases under the numbers that pick them. `count` is what the selection would make.
pub fn draw_phrases(edit page: Frame, current: Rhyme, selection: Selection, count: Count) {
  draw_heading(edit page, count)
  for at, line in current.lines {
    page.put_row(
      left,
      top + 1 + at,
      entry(at + 1, line, if selection.line == line { "out" } else { none }),
    )
  }

  divider = top + 1 + current.lines.size
  page.put(left, divider, "─".repeat(15) + " spares " + "─".repeat(16), paint.faint)
  for at, spare in current.spares {
    number = current.lines.size + at + 1
    page.put_row(
      left,
      divider + 1 + at,
      entry(number, spare, if selection.spare == spare { "in" } else { none }),
    )
  }
}

fn draw_heading(edit page: Frame, count: Count) {
  beats = count.beats.with_noun("beat", "beats")
  paint.centered(edit page, top, [
    run("The rhyme: "),
    run("{beats}, {count.direction.name}", paint.strong),
  ])
}

fn entry(number: Int, phrase: Phrase, going: Str?) -> List<Run> {
  style = Style { reverse: going is not none }
  beats = "●".repeat(phrase.beats) + if phrase.reverses { " ⇄" } else { "" }
  [
    run(" {number} ", Style { ..style, bold: true }),
    run(phrase.words().pad_end(25), Style { ..style, italic: true }),
    run(beats.pad_end(8) + (going else "").pad_end(3), style),
  ]
}

// Shows the rhyme as it's chanted, with the latest beat lit.
pub fn draw_chant(edit page: Frame, chanted: Rhyme, beats_said: Int) {
  draw_heading(edit page, chanted.count())
  var beat = 0
  for at, line in chanted.lines {
    runs = line.syllables().map(syllable => {
      beat += 1
      run(syllable, Style {
        bold: beat <= beats_said,
        reverse: beat == beats_said,
        dim: beat > beats_said,
      })
    })

    paint.centered(edit page, top + 4 - chanted.lines.size / 2 + at, runs)
  }
}
