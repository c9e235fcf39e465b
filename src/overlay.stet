// Puts a mark on a screen that has no row to spare for it, and hides none of that screen's text.
import extra/tui { Frame, Run, Style }

pub const mark_style = Style { color: :black, background: :yellow }

// Uses the first wording that there's room for. Spaces that the program painted may mean something,
// as in a progress bar, so any wording in empty space comes before those.
pub fn put_mark(edit frame: Frame, wordings: [Text]) {
  rows = frame.runs()
  for may_cover_paint in [false, true] {
    var gaps = List<Gap>()
    for row, runs in rows {
      gaps.append(gaps_in(runs, row, frame.columns, may_cover_paint))
    }

    gaps.sort_by(gap => (gap.end < frame.columns, -gap.row, -gap.end))

    for wording in wordings {
      for gap in gaps {
        if gap.end - gap.start < wording.size { continue }
        if put_over_spaces(edit frame, gap.end - wording.size, gap.row, wording) { return }
      }
    }
  }

  highlight(edit frame, rows.size - 1, rows[rows.size - 1])
}

// Spaces that are side by side in a row.
data Gap { row: Int, start: Int, end: Int }

// One space alone is left out, since it only parts two words.
fn gaps_in(runs: [Run], row: Int, columns: Int, may_cover_paint: Bool) -> List<Gap> {
  var text = ""
  for run in runs {
    is_kept = shows_on_spaces(run.style) and not may_cover_paint
    text.add(if is_kept { run.text.replace(" ", "_") } else { run.text })
  }

  text.add(" ".repeat(max(columns - tui.display_width(text), 0)))
  var gaps = List<Gap>(), at = 0, column = 0
  while text[at..].find_bytes("  ") is some(offset) {
    start = column + tui.display_width(text[at..at + offset])
    after = text.skip(at + offset, " ")
    column = start + after - (at + offset)
    gaps.push(Gap { row, start, end: column })
    at = after
  }

  gaps
}

fn shows_on_spaces(style: Style) -> Bool {
  style.background is not :usual or style.reverse or style.underline or style.strike
}

// A gap is measured from its row's text, which can mislead, as when two cells read as one emoji. So
// this checks that wiping those cells would lose nothing, and otherwise returns false.
fn put_over_spaces(edit frame: Frame, column: Int, row: Int, wording: Str) -> Bool {
  var wiped = copy frame
  wiped.put(column, row, " ".repeat(wording.size), Style {})
  if wiped.text() != frame.text() { return false }
  frame.put(column, row, wording, mark_style)
  true
}

// Writes the row again in the mark's colors, which are swapped if it has their background already.
fn highlight(edit frame: Frame, row: Int, runs: [Run]) {
  style = Style { ..mark_style, reverse: runs.any(run => is_on_yellow(run.style)) }
  frame.put(0, row, " ".repeat(frame.columns), style)
  frame.put(0, row, runs.map(run => run.text).join(""), style)
}

fn is_on_yellow(style: Style) -> Bool {
  background = if style.reverse { style.color } else { style.background }
  background is :yellow | :numbered(3)
}
