// Whether a result that has appeared stays on the screen for long enough to be seen and read.
import extra/tui
import ./matching
import ./moves { Move }
import ./passage
import ./run { Run }
import ./session
import ./tags { hiding_tag }
import ./watcher

// A screen that has been read once, for all the results that are looked for on it.
data View { text: List<u8>, is_full_screen: Bool }

fn View.of(pane: tui.Pane) -> View {
  View { text: passage.read_screen(pane), is_full_screen: is_full_screen(pane) }
}

// Whether a program has switched to the alternate screen.
fn is_full_screen(pane: tui.Pane) -> Bool {
  var asked = copy pane
  asked.push("\u{1b}[?1049$p").ends_with(";1$y")
}

// Whether the result that has just appeared on this screen is still there after this output. An old
// copy doesn't stand in for it.
pub fn stays_through(pane: tui.Pane, text: Str, output: [u8]) -> Bool {
  var trail = Trail.new(pane, text), after = copy pane
  _ = after.push(output)
  trail.is_left(View.of(after), output)
}

// Follows a result from the screen on which it appeared.
type Trail {
  words: Text,
  copies: Int,
  is_full_screen: Bool,
  // That screen is only kept if there may be old copies to tell the result from.
  origin: tui.Pane?,
  trials: Map<Text, Trial> = Map(),
}

// The origin with some change, and then this much of the output.
data Trial { pane: tui.Pane, output_size: Size = 0 }

fn Trail.new(pane: tui.Pane, text: Str) -> Trail {
  view = View.of(pane)
  words = matching.words_to_find(text)
  copies = matching.copies_in(view.text, words)
  origin = if copies <= 1 and not view.is_full_screen { none } else { pane }
  Trail { words, copies, is_full_screen: view.is_full_screen, origin }
}

// `output` is all that has come since the result, and has left this view. It's only read if there's
// an origin.
fn Trail.is_left(edit self, view: View, output: [u8]) -> Bool {
  left = matching.copies_in(view.text, @words)
  if left == 0 { return false }

  // The result has gone with its program's screen, and what comes back is older.
  if @is_full_screen and not view.is_full_screen {
    return @copies_after(clear_main_screen, output) > 0
  }

  left >= @copies or @is_among(left, output)
}

const clear_main_screen = "\u{1b}[?1049l\u{1b}[2J\u{1b}[?1049h"

// Whether the result is among the copies that are `left`, when some have gone. On a cleared screen,
// only one that's drawn again is left. Hiding the character that was drawn last takes away the
// result's own copy, and no other.
fn Trail.is_among(edit self, left: Int, output: [u8]) -> Bool {
  @copies_after("\u{1b}[2J", output) > 0 or left > @copies_after(hiding_tag, output)
}

// How many copies there would be, had this change come before the output.
fn Trail.copies_after(edit self, change: Str, output: [u8]) -> Int {
  if not @trials.has(change) {
    var pane = @origin else panic("a result with old copies has an origin")
    _ = pane.push(change)
    @trials[change] = Trial { pane }
  }

  edit trial = @trials.get(change) else panic("it has just been added")
  _ = trial.pane.push(output[trial.output_size..])
  trial.output_size = output.size
  matching.copies_in(passage.read_screen(trial.pane), @words)
}

// The positions of the cued results that are off the screen before the next reading pause is over,
// as when they've scrolled away or been drawn over. That includes one that comes back, if it's gone
// for over 20 ms at a stretch, before any time has passed, at the end of its burst, or when its
// command ends.
pub fn fleeting_results(demo: [Move], recorded: Run) -> Set<Int> {
  quick = replay_run(demo, recorded, close_ticks: Set())
  if quick.doubtful_ticks.is_empty() { return quick.fleeting }

  // The second replay only settles the doubts, and may miss what the first was sure of.
  quick.fleeting.union(replay_run(demo, recorded, close_ticks: quick.doubtful_ticks).fleeting)
}

// Reading the screen after each piece of a flood would be slow. So while all the results are there,
// it's only read as each tick of real time ends. If it then matters just when in a tick a result
// left, a second replay reads every screen of that tick.
const tick = 10_000

fn replay_run(demo: [Move], recorded: Run, take close_ticks: Set<Int>) -> Replay {
  pane = tui.Pane.new(recorded.columns, recorded.rows, 0)
  var replay = Replay { pane, close_ticks }, start = 0
  for position, clip in recorded.clips {
    // A hold shows its output at once, and the next clip covers its time.
    length = if clip.act is :hold { 0 } else { clip.length }
    for piece in clip.pieces {
      replay.stand_until(start + piece.at)
      replay.show(piece.bytes, start + min(piece.at, length))
    }

    start += length
    if clip.act is :result(text) and demo.get(position)?.cue is not none {
      replay.add_result(position, text)
    }

    if clip.act is :pause { replay.end_pause() }
  }

  replay
}

type Replay {
  pane: tui.Pane,
  close_ticks: Set<Int>,  // Those in which every screen is read.
  doubtful_ticks: Set<Int> = Set(),
  real_now: Int = 0,    // The real time of the last output.
  now: Int = 0,         // The same, but with a hold's output at the time of its result.
  tail: List<u8> = [],  // The end of that output, in case it stopped inside a beacon.
  unread_results: List<UnreadResult> = [],
  output: List<u8> = [],  // What has followed the first of those that has an origin.
  is_fresh: Bool = true,  // Whether each of those has been looked for since the last output.
  fleeting: Set<Int> = Set(),
}

// A result that no reading pause has followed yet, and that isn't known to be fleeting.
data UnreadResult {
  position: Size,
  at: Int,
  trail: Trail,
  rows: List<Size>,  // Those that had its text when it appeared.
  output_start: Size,
  gone_since: Int? = none,  // The real time from which it's known to have been off the screen.
  is_shown: Bool = true,
}

fn Replay.add_result(edit self, position: Size, text: Str) {
  trail = Trail.new(@pane, text)
  var rows = List<Size>()
  for row in @pane.lines_scrolled..@pane.lines_scrolled + @pane.rows {
    if passage.copies_on_row(@pane, row, trail.words) > 0 { rows.push(row) }
  }

  @unread_results.push(UnreadResult { position, at: @now, trail, rows, output_start: @output.size })
  @is_fresh = false
}

// The screen stays as it is until this real time. One that lasts no time was never seen.
fn Replay.stand_until(edit self, time: Int) {
  if time <= @real_now { return }
  from = replace(edit @real_now, time)
  is_tick_over = time / tick > from / tick
  is_any_gone = @unread_results.any(result => result.gone_since is not none)
  if not (is_tick_over or is_any_gone or @close_ticks.has(from / tick)) { return }

  @look()
  for edit result in @unread_results {
    if not result.is_shown {
      result.gone_since = result.gone_since else from
    } else if result.gone_since.take() is some(since) {
      // It's back, but it may have left as early as the start of that tick.
      if is_too_long(from - since / tick * tick) { @doubtful_ticks.add(since / tick) }
    }
  }

  @judge(result => result.gone_since is some(since) and is_too_long(time - since))
}

fn is_too_long(absence: Int) -> Bool { absence > watcher.one_go.micros() }

fn Replay.show(edit self, bytes: [u8], time: Int) {
  now = @now
  @judge(result => now <= result.at < time or now <= result.at + watcher.one_go.micros() < time)
  @now = time
  _ = @pane.push(bytes)
  @is_fresh = false
  if @unread_results.any(result => result.trail.origin is not none) { @output.extend(bytes) }

  // The prompt that follows is no result, even if it has the same text.
  latest = concat([@tail, bytes])
  if latest.contains(session.end_beacon) { @judge(_ => true) }
  @tail = copy latest.last_items(session.end_beacon.size - 1)
}

fn Replay.end_pause(edit self) {
  @judge(_ => true)
  @unread_results.clear()
  @output.clear()
}

// Each result that's due is fleeting, unless it's on the screen.
fn Replay.judge(edit self, is_due: fn(UnreadResult) -> Bool) {
  if not @unread_results.any(is_due) { return }
  @look()
  for result in @unread_results {
    if is_due(result) and not result.is_shown { @fleeting.add(result.position) }
  }

  @unread_results.retain(result => not @fleeting.has(result.position))
}

fn Replay.look(edit self) {
  if @is_fresh or @unread_results.is_empty() { return }
  @is_fresh = true
  if @are_all_in_place() {
    for edit result in @unread_results { result.is_shown = true }
    return
  }

  view = View.of(@pane)
  for edit result in @unread_results {
    result.is_shown = result.trail.is_left(view, @output[result.output_start..])
  }
}

// Usually every copy is still where it was, and then the rest of the screen needn't be read.
fn Replay.are_all_in_place(self) -> Bool {
  for result in @unread_results {
    copies = result.rows.sum(row => passage.copies_on_row(@pane, row, result.trail.words))
    if copies < max(result.trail.copies, 1) { return false }
  }

  not @unread_results.any(result => result.trail.is_full_screen) or is_full_screen(@pane)
}
