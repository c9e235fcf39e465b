// Questions about what a viewer would see.
import extra/tui
import ./passage { echo_mark }
import ./run { Clip, Run }
import ./watcher

pub fn copies_shown(pane: tui.Pane, text: Str) -> Int {
  passage.copies_in(passage.read_screen(pane), watcher.words_of(text))
}

// Whether the result that has just appeared on this screen is still there after this output. An old
// copy doesn't stand in for it.
pub fn stays_through(pane: tui.Pane, text: Str, output: [u8]) -> Bool {
  left = copies_after(pane, text, "", output)
  left > 0 and (left >= copies_shown(pane, text) or is_among(left, pane, text, output))
}

// Whether that result is among the copies that are `left`, when some have gone. On a cleared
// screen, only one that's drawn again is left. The echo's mark hides the character that was drawn
// last, and so the result's own copy.
fn is_among(left: Int, pane: tui.Pane, text: Str, output: [u8]) -> Bool {
  copies_after(pane, text, "\u{1b}[2J", output) > 0
    or left > copies_after(pane, text, echo_mark, output)
}

fn copies_after(pane: tui.Pane, text: Str, first: [u8], output: [u8]) -> Int {
  var after = copy pane
  _ = after.push(first)
  _ = after.push(output)
  copies_shown(after, text)
}

// A result that no reading pause has followed yet. `screen` is as it was when the result appeared,
// and is only kept if it has other copies, to tell them apart.
data Unread { position: Size, text: Text, copies: Int, screen: tui.Pane? }

// `pane` is the screen after the last of these clips.
fn Unread.is_left(self, pane: tui.Pane, clips: [Clip]) -> Bool {
  left = copies_shown(pane, @text)
  if left == 0 { return false }
  screen = @screen else return true
  if left >= @copies { return true }
  output = clips[@position + 1..].flat_map(clip => clip.pieces.flat_map(piece => piece.bytes))
  is_among(left, screen, @text, output)
}

// The positions of the clips whose results are off the screen before the next reading pause is
// over, as when they've scrolled away or been drawn over. That includes one that's gone before any
// time has passed, even if it comes back, since no frame would have it on its cue.
pub fn fleeting_results(recorded: Run) -> Set<Int> {
  var pane = tui.Pane.new(recorded.columns, recorded.rows, 0)
  var fleeting = Set<Int>(), unread = List<Unread>(), newest = List<(Int, Text, Int)>()
  for at, clip in recorded.clips {
    at_once = clip.pieces.count(piece => piece.at == 0)
    for piece in clip.pieces[..at_once] { _ = pane.push(piece.bytes) }
    if clip.length > 0 or clip.act is :pause {
      for (position, text, copies) in newest {
        if copies_shown(pane, text) < copies { fleeting.add(position) }
      }

      // The rest of a hold's burst leaves its own result on the screen, but maybe not earlier ones.
      newest.retain(((position, _, _)) => clip.act is :hold and position < at - 1)
    }

    for piece in clip.pieces[at_once..] { _ = pane.push(piece.bytes) }
    if clip.act is :result(text) {
      copies = copies_shown(pane, text)
      unread.push(Unread {
        position: at,
        text,
        copies,
        screen: if copies > 1 { pane } else { none },
      })

      newest.push((at, text, copies))
    }

    if clip.act is :pause {
      for each in unread {
        if not each.is_left(pane, recorded.clips[..at + 1]) { fleeting.add(each.position) }
      }

      unread.clear()
    }
  }

  fleeting
}
