// A result is often a part of a burst of output, such as a whole dashboard. A take shows the rest
// of that burst along with the result, so that it doesn't hold on a half-drawn screen.
import ./monitor { Monitor }
import ./run { Clip }
import ./session
import ./visibility
import ./watcher

// A result, and the screen just as it appeared.
pub data Arrived { text: Text, monitor: Monitor }

// Moves the rest of the burst into the result's hold, from the clip that follows. Both clips count
// their time from the result, so no wait gets shorter.
pub fn gather(edit hold: Clip, edit next: Clip, arrived: Arrived) {
  require hold.length == 0

  claim hold.pieces + next.pieces == old hold.pieces + old next.pieces
  claim hold.length <= 20_000 and next.length == old next.length

  // The next result stays in its own clip, which ends on its cue.
  claim if next.act is :result(_) {
    every piece in old next.pieces {
      if piece.at == next.length { next.pieces.has(piece) }
    }
  }

  count = pieces_in_burst(next)
  if count == 0 { return }
  pieces = hold.pieces + next.pieces[..count]
  output = arrived.monitor.undrawn + pieces.flat_map(piece => piece.bytes)
  if not visibility.stays_through(arrived.monitor.pane, arrived.text, output) { return }

  // allow(slow-guard): it's one pass over 20 ms of output.
  hold = Clip { ..hold, length: next.pieces[count - 1].at, pieces }
  next.pieces.remove_range(0, count)
}

// None of a burst is taken if it brings the next result.
fn pieces_in_burst(next: Clip) -> Size {
  claim result <= next.pieces.size and every i in 0..result { next.pieces[i].at <= 20_000 }
  claim if next.act is :result(_) and next.length <= 20_000 { result == 0 }

  end = watcher.one_go.micros()
  if next.act is :result(_) and next.length <= end { return 0 }
  for i, piece in next.pieces {
    if piece.at > end { return i }

    // The shell's prompt may come soon enough too, but it's no part of what the command drew.
    if piece.bytes.contains(session.end_beacon) { return i + 1 }
  }

  next.pieces.size
}
