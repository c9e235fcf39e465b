// Questions about what a viewer would see.
import extra/tui
import ./passage
import ./run { Run }
import ./watcher

pub fn copies_shown(pane: tui.Pane, text: Str) -> Int {
  passage.copies_in(passage.read_screen(pane), watcher.words_of(text))
}

// The positions of the clips whose results are off the screen before the next reading pause is
// over, as when they've scrolled away or been drawn over. That includes one that's gone before any
// time has passed, even if it comes back, since no frame would have it on its cue.
pub fn fleeting_results(recorded: Run) -> Set<Int> {
  var pane = tui.Pane.new(recorded.columns, recorded.rows, 0)
  var fleeting = Set<Int>(), unread = List<(Int, Text)>(), newest = List<(Int, Text, Int)>()
  for at, clip in recorded.clips {
    at_once = clip.pieces.count(piece => piece.at == 0)
    for piece in clip.pieces[..at_once] { _ = pane.push(piece.bytes) }
    if clip.length > 0 or clip.act is :pause {
      for (position, text, copies) in newest {
        if copies_shown(pane, text) < copies { fleeting.add(position) }
      }

      // The rest of a hold's burst leaves its own result on the screen, but maybe not earlier ones.
      newest.retain(((position, _, _)) => clip.act is :hold and position < at - 1)
    }

    for piece in clip.pieces[at_once..] { _ = pane.push(piece.bytes) }
    if clip.act is :result(text) {
      unread.push((at, text))
      newest.push((at, text, copies_shown(pane, text)))
    }

    if clip.act is :pause {
      for (position, text) in unread {
        if copies_shown(pane, text) == 0 { fleeting.add(position) }
      }

      unread.clear()
    }
  }

  fleeting
}
