// Questions about what a viewer would see.
import extra/tui
import ./passage { echo_mark }
import ./run { Run }
import ./watcher

fn copies_shown(pane: tui.Pane, text: Str) -> Int {
  passage.copies_in(passage.read_screen(pane), watcher.words_of(text))
}

// Whether the result that has just appeared on this screen is still there after this output. An old
// copy doesn't stand in for it.
pub fn stays_through(pane: tui.Pane, text: Str, output: [u8]) -> Bool {
  var after = copy pane
  _ = after.push(output)
  is_left(pane, after, text, output)
}

// The same, where the output is known to turn `before` into `after`.
fn is_left(before: tui.Pane, after: tui.Pane, text: Str, output: [u8]) -> Bool {
  left = copies_shown(after, text)
  if left == 0 { return false }

  // The result has gone with its program's screen, and what comes back is older.
  if is_full_screen(before) and not is_full_screen(after) {
    return copies_after(before, text, clear_main_screen, output) > 0
  }

  left >= copies_shown(before, text) or is_among(left, before, text, output)
}

const clear_main_screen = "\u{1b}[?1049l\u{1b}[2J\u{1b}[?1049h"

// Whether a program has switched to the alternate screen.
fn is_full_screen(pane: tui.Pane) -> Bool {
  var asked = copy pane
  asked.push("\u{1b}[?1049$p").ends_with(";1$y")
}

// Whether that result is among the copies that are `left`, when some have gone. On a cleared
// screen, only one that's drawn again is left. The echo's mark hides the character that was drawn
// last, and so the result's own copy.
fn is_among(left: Int, pane: tui.Pane, text: Str, output: [u8]) -> Bool {
  copies_after(pane, text, "\u{1b}[2J", output) > 0
    or left > copies_after(pane, text, echo_mark, output)
}

fn copies_after(pane: tui.Pane, text: Str, first: [u8], output: [u8]) -> Int {
  var after = copy pane
  _ = after.push(first)
  _ = after.push(output)
  copies_shown(after, text)
}

// The positions of the clips whose results are off the screen before the next reading pause is
// over, as when they've scrolled away or been drawn over. That includes one that comes back, if
// it's gone for over 20 ms at a stretch, before any time has passed, at the end of its burst, or
// when its command ends.
pub fn fleeting_results(recorded: Run) -> Set<Int> {
  var replay = Replay { pane: tui.Pane.new(recorded.columns, recorded.rows, 0) }, start = 0
  for position, clip in recorded.clips {
    // A hold shows its output at once, and the next clip covers its time.
    length = if clip.act is :hold { 0 } else { clip.length }
    for piece in clip.pieces {
      replay.stand_until(start + piece.at)
      replay.show(piece.bytes, start + min(piece.at, length))
    }

    start += length
    if clip.act is :result(text) { replay.add_result(position, text) }
    if clip.act is :pause { replay.end_pause() }
  }

  replay.fleeting
}

type Replay {
  pane: tui.Pane,
  real_now: Int = 0,    // The real time of the last output.
  now: Int = 0,         // The same, but with a hold's output at the time of its result.
  tail: List<u8> = [],  // The end of that output, in case it stopped inside a mark.
  unread: List<Unread> = [],
  output: List<u8> = [],  // What has followed the first of those that has a `screen`.
  fleeting: Set<Int> = Set(),
}

// A result that no reading pause has followed yet. `screen` is as it was when the result appeared,
// and is only kept if there may be old copies to tell it from.
data Unread {
  position: Size,
  text: Text,
  at: Int,
  screen: tui.Pane?,
  output_start: Size,
  gone_since: Int? = none,  // When it really left the screen, if it hasn't come back.
}

fn Replay.add_result(edit self, position: Size, text: Str) {
  is_alone = copies_shown(@pane, text) <= 1 and not is_full_screen(@pane)
  screen = if is_alone { none } else { @pane }
  @unread.push(Unread { position, text, at: @now, screen, output_start: @output.size })
}

// The screen stays as it is until this real time. One that lasts no time was never seen.
fn Replay.stand_until(edit self, time: Int) {
  if time <= @real_now { return }
  for i in 0..@unread.size {
    gone_since: Int? = if @has(@unread[i]) { none } else { @unread[i].gone_since else @real_now }
    @unread[i].gone_since = gone_since
    if gone_since is some(since) and time - since > watcher.one_go.micros() {
      @fleeting.add(@unread[i].position)
    }
  }

  @real_now = time
}

fn Replay.show(edit self, bytes: [u8], time: Int) {
  now = @now
  @look_for(result => now <= result.at < time or now <= result.at + watcher.one_go.micros() < time)
  @now = time
  _ = @pane.push(bytes)
  if @unread.any(result => result.screen is not none) { @output.extend(bytes) }

  // The prompt that follows is no result, even if it has the same text.
  latest = concat([@tail, bytes])
  if latest.contains(watcher.end_mark) { @look_for(_ => true) }
  @tail = copy latest.last_items(watcher.end_mark.size - 1)
}

fn Replay.end_pause(edit self) {
  @look_for(_ => true)
  @unread.clear()
  @output.clear()
}

fn Replay.look_for(edit self, is_due: fn(Unread) -> Bool) {
  for result in @unread {
    if is_due(result) and not @has(result) { @fleeting.add(result.position) }
  }
}

fn Replay.has(self, result: Unread) -> Bool {
  screen = result.screen else return copies_shown(@pane, result.text) > 0
  is_left(screen, @pane, result.text, @output[result.output_start..])
}
