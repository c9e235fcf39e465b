// Questions about what a viewer would see.
import extra/tui
import ./run { Run }

// Spacing is ignored, so that text that wraps onto the next row still counts.
fn shows(pane: tui.Pane, text: Str) -> Bool {
  without_spaces(pane.frame(0).text()).contains(without_spaces(text))
}

fn without_spaces(text: Str) -> Text { text.words().list().join("") }

// The positions of the clips whose results are off the screen before the next reading pause is
// over, as when they've scrolled away or been drawn over.
pub fn fleeting_results(recorded: Run) -> Set<Int> {
  var pane = tui.Pane.new(recorded.columns, recorded.rows, 0)
  var fleeting = Set<Int>(), unread = List<(Int, Text)>()
  for at, clip in recorded.clips {
    for piece in clip.pieces { _ = pane.push(piece.bytes) }
    if clip.act is :result(text) { unread.push((at, text)) }
    if clip.act is :pause {
      for (position, text) in unread {
        if not shows(pane, text) { fleeting.add(position) }
      }

      unread.clear()
    }
  }

  fleeting
}
