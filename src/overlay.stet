// Puts a mark on a screen that has no row to spare for it, and hides none of that screen's text.
import extra/tui { Frame, Run, Style }

pub const mark_style = Style { color: :black, background: :yellow }

// Uses the first wording that there's room for. Spaces that the program painted may mean something,
// as in a progress bar, so any wording in empty space comes before those.
pub fn put_mark(edit frame: Frame, wordings: [Text]) {
  rows = frame.runs()
  var gaps = List<Gap>()
  for row, runs in rows { gaps.append(gaps_in(runs, row, frame.columns)) }
  gaps.sort_by(gap => (gap.end < frame.columns, -gap.row, -gap.end))

  for is_painted in [false, true] {
    for wording in wordings {
      for gap in gaps {
        if gap.is_painted != is_painted or gap.end - gap.start < wording.size { continue }
        if put_over_spaces(edit frame, gap.end - wording.size, gap.row, wording) { return }
      }
    }
  }

  highlight(edit frame, rows.size - 1, rows[rows.size - 1])
}

// Spaces that are side by side in a row, and look the same.
data Gap { row: Int, start: Int, end: Int, is_painted: Bool }

// One space alone is left out, since it only parts two words.
fn gaps_in(runs: [Run], row: Int, columns: Int) -> List<Gap> {
  var gaps = List<Gap>(), column = 0
  whole_row = runs + [Run { text: " ".repeat(max(columns - tui.row_width(runs), 0)) }]
  for alike in whole_row.chunks_by(run => paint_of(run.style)) {
    text = text_of(alike)
    is_painted = paint_of(alike[0].style) is not none
    var at = 0
    while at < text.size {
      start = at + (text[at..].find_bytes("  ") else text.size - at)
      column += tui.display_width(text[at..start])
      at = text.skip(start, " ")
      if at == start { break }
      gaps.push(Gap { row, start: column, end: column + at - start, is_painted })
      column += at - start
    }
  }

  gaps
}

// The style, if it shows on a space.
fn paint_of(style: Style) -> Style? {
  shows = style.background is not :usual or style.reverse or style.underline or style.strike
  if shows { style } else { none }
}

fn text_of(runs: [Run]) -> Text { runs.map(run => run.text).join("") }

// A gap is measured from its row's text, which can mislead, as when two cells read as one emoji. So
// this checks that wiping those cells would lose nothing, and otherwise returns false.
fn put_over_spaces(edit frame: Frame, column: Int, row: Int, wording: Str) -> Bool {
  var wiped = copy frame
  wiped.put(column, row, " ".repeat(wording.size), Style {})
  if wiped.text() != frame.text() { return false }
  frame.put(column, row, wording, mark_style)
  true
}

// Writes the row again in the mark's colors, which are swapped if it has their background already.
fn highlight(edit frame: Frame, row: Int, runs: [Run]) {
  style = Style { ..mark_style, reverse: runs.any(run => is_on_yellow(run.style)) }
  frame.put(0, row, " ".repeat(frame.columns), style)
  frame.put(0, row, text_of(runs), style)
}

fn is_on_yellow(style: Style) -> Bool {
  background = if style.reverse { style.color } else { style.background }
  background is :yellow | :numbered(3)
}
