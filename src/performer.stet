// Performs the moves on a terminal, and records what it shows.
//
// It types as fast and pauses as briefly as the script allows. So a take only ever slows those
// down, and apart from a result's burst and a command's time to settle, the only real time that it
// can leave out is in the waits, where that's marked.
part proofs/performer

import tasks
import extra/tui
import ./burst { Arrived }
import ./escapes
import ./matching
import ./moves { Move }
import ./run { Clip, Piece, Run }
import ./script { Columns, Rows }
import ./session
import ./timecode { Micros }
import ./visibility
import ./watcher { Sighting, Watcher }

// A terminal with a shell on it, which prints the beacons that the watcher looks for.
pub port Shell {
  send(bytes: [u8]) within 10s -> sent | closed

  // Returns the next output, or :quiet if there's none within `limit`.
  receive(limit: Duration) within forever -> output(List<u8>) | quiet | closed
}

pub table Problem | message: Str {
  no_result       | "the result didn't appear before the timeout"
  no_prompt       | "the command didn't end before the timeout. To stop it, add: press ctrl+c"
  ended_silently  | "the command ended without showing this result"
  ended_early     | "the command had already ended, so these keys weren't sent"
  shell_gone      | "the shell exited"
  not_reading     | "the terminal takes no more keys"
  too_long        | "this took over 100 hours"
  interrupted     | "interrupted"
}

// `screen` is what the terminal showed at that point.
pub data Trouble { line: Int, problem: Problem, screen: Text }

pub fn perform(demo: [Move], columns: Columns, rows: Rows) -> Run fails Trouble {
  // The run has all that the terminal gave, once and in order, and nothing else.
  claim if succeeds and demo.last()?.act is some(:pause) { output_of(result.clips) == received() }
  claim if succeeds {
    result.columns == columns
      and result.rows == rows
      and result.clips.size == demo.size
      and every i, clip in result.clips { is_clip_of(clip, demo[i]) }
  }

  var stage = Stage { watcher: Watcher.new(columns, rows), clip_start: Clock.monotonic() }
  var clips = List<Clip>(), arrived: Arrived? = none
  for i, move in demo {
    invariant clips.size == i and stage.pieces.is_empty()
    invariant output_of(clips) + stage.output() == received()
    invariant i == 0 or demo[i - 1].act is not :pause or stage.is_all_recorded()

    stage.make_move(demo.get(i - 1), move, demo.get(i + 1)) catch problem {
      fail Trouble { line: move.line, problem, screen: stage.watcher.monitor.text() }
    }

    var clip = Clip {
      act: move.act,
      delay: move.span.shortest,
      length: stage.elapsed,
      pieces: replace(edit stage.pieces, []),
    }

    if demo.get(i - 1)?.act is some(:hold) and arrived is some(held) {
      spec ungathered = clips + [clip]
      burst.gather(edit clips[i - 1], edit clip, held)
      proof gathering_keeps_the_output(ungathered, clips + [clip])
    }

    if move.act is :result(text) { arrived = Arrived { text, monitor: stage.watcher.monitor } }
    clips.push(clip)
    stage.clip_start += stage.elapsed * 1us
    stage.elapsed = 0
  }

  Run { columns, rows, clips }
}

// A result's clip ends with output, so there's something for the take to show on its cue.
spec fn is_clip_of(clip: Clip, move: Move) -> Bool {
  clip.act == move.act
    and clip.delay == move.span.shortest
    and (clip.act is not :result(_) or clip.pieces.last()?.at == clip.length)
}

// The bytes that the terminal has given since this call began.
spec fn received() -> [u8] {
  Shell.receive.calls.flat_map(call => if call.result is some(:output(bytes)) { bytes } else { [] })
}

spec fn bytes_of(pieces: [Piece]) -> [u8] { pieces.flat_map(piece => piece.bytes) }
spec fn output_of(clips: [Clip]) -> [u8] { clips.flat_map(clip => bytes_of(clip.pieces)) }

type Stage {
  watcher: Watcher,
  clip_start: MonotonicTime,
  elapsed: Micros = 0,  // From the clip's start to the end of the last `receive`.
  pieces: List<Piece> = [],
  unrecorded: List<u8> = [],        // Output that's in no clip yet, as when it follows a result.
  ahead: Deque<Arrival> = Deque(),  // Later output that was read early, and keeps its real time.
}

data Arrival { at: MonotonicTime, bytes: List<u8> }

fn Stage.make_move(edit self, previous: Move?, move: Move, next: Move?) fails Problem {
  claim if succeeds { @output() == old @output() + received() }
  claim if succeeds and move.act is :pause { @is_all_recorded() }
  claim if succeeds and move.act is :result(_) { @pieces.last()?.at == @elapsed }

  // No key for a command is pressed once that command has been seen to end.
  claim before Stage.press(stage, _) {
    move.act is :shell_key(_) | :shell_enter or stage.watcher.session.phase is :starting | :running
  }

  claim never uses Shell.send except [Stage.press, Stage.record]

  delay = move.span.shortest
  match move.act {
    :prompt => @await_prompt(move)
    :result(text) => @await_result(text, move.timeout)
    :hold => @finish_line(previous, next)
    :pause => @pause(previous, delay)
    :shell_key(stroke) => @press_in_shell(stroke, delay)
    :shell_enter => {
      @press_in_shell(enter, delay)
      @watcher.enter_pressed(:command)
    }
    :key(stroke) => {
      @press_in_command(stroke, delay)
      if not move.is_press {
        @watcher.key_typed(@encode(stroke))
      } else if stroke == enter {
        @watcher.enter_pressed(:nothing)
      } else {
        @watcher.key_pressed()
      }
    }
    :enter(typed) => {
      @press_in_command(enter, delay)
      @watcher.enter_pressed(:answer(typed))
    }
  }
}

const enter = tui.Keystroke { key: :enter }

fn Stage.let_pass(edit self, time: Int) fails Problem {
  claim if succeeds { @output() == old @output() + received() }
  claim if succeeds { @is_all_recorded() }

  @record_watched(@unrecorded.size)
  while @elapsed < time or not @ahead.is_empty() {
    @receive(time)
    @record_watched(@unrecorded.size)
  }
}

// A command gets this long to start, or to act on a key, before the next `type` or `press`.
const settling_time = 50_000

fn Stage.pause(edit self, previous: Move?, shortest: Int) fails Problem {
  claim if succeeds { @output() == old @output() + received() }
  claim if succeeds { @is_all_recorded() }

  // However short the script lets it be, the pause lasts until a key would be safe.
  safe_from = match previous?.act {
    // A key that comes while the terminal changes hands, or changes modes, can lose its echo or its
    // meaning.
    some(:shell_enter | :enter(_) | :key(_)) => {
      @await_start()
      @elapsed + settling_time
    }
    // No key may cut into the burst that has brought a result.
    some(:hold) => watcher.one_go.micros()
    else => 0
  }

  @let_pass(max(shortest, safe_from))
}

// A shell with no bracketed paste asks for another line unnoticed, so this is all that it gets.
const longest_start = 3 * timecode.second

fn Stage.await_start(edit self) fails Problem {
  claim if succeeds { @output() == old @output() + received() }

  while @watcher.session.is_shell_busy() and @elapsed < longest_start {
    @receive(longest_start)
    @record_watched(@unrecorded.size)
  }
}

fn Stage.await_prompt(edit self, move: Move) fails Problem {
  claim if succeeds { @output() == old @output() + received() }

  loop {
    invariant @output() == old @output() + received()

    @record_watched(@unrecorded.size)
    if @watcher.session.phase is :at_prompt(status) {
      if status != 0 {
        Log.line("oncue: line {move.line}: warning: the command exited with {status}")
      }

      return
    }

    if @elapsed >= move.timeout { fail Problem.no_prompt }
    @receive(move.timeout)
  }
}

// The clip ends with the result's last byte, so the result appears just as its clip ends.
fn Stage.await_result(edit self, text: Str, timeout: Micros) fails Problem {
  claim if succeeds { @output() == old @output() + received() }
  claim if succeeds { @pieces.last()?.at == @elapsed }

  words = matching.words_to_find(text)
  loop {
    invariant @output() == old @output() + received()

    if @watcher.session.phase is :at_prompt(_) { fail Problem.ended_silently }
    if @unrecorded.is_empty() {
      if @elapsed >= timeout { fail Problem.no_result }
      @receive(timeout)
    }

    sighting = @watcher.push_until(words, @unrecorded, @elapsed * 1us) else {
      @record(@unrecorded.size)
      continue
    }

    if sighting.is_in_doubt() and @is_sighting_false(words, sighting) {
      // Both halves of the drawing get one time, so that no frame falls between them.
      while not @ahead.is_empty() { @receive(timeout) }

      @record(sighting.size)
    } else {
      @record(sighting.size)
      @watcher.forget()
      @read_burst()
      return
    }
  }
}

// Output that comes by this time is in one go with what came last.
fn Stage.end_of_burst(self) -> MonotonicTime { @clip_start + @elapsed * 1us + watcher.one_go }

// Waits for more output until the end of the burst at the most, and returns what has come.
fn Stage.read_ahead(edit self) -> List<u8> fails Problem {
  claim @output() == old @output() + received()

  arrival = listen(@end_of_burst())
  if not arrival.bytes.is_empty() { @ahead.push_back(arrival) }
  arrival.bytes
}

// The output that's in no clip yet, and had come by this time.
fn Stage.unrecorded_by(self, time: MonotonicTime) -> List<u8> {
  var output = copy @unrecorded
  for arrival in @ahead {
    if arrival.at <= time { output.extend(arrival.bytes) }
  }

  output
}

// Following output can take longer than it took to come, so the rest of a result's burst is read
// first, to learn its real time. But that stops at output which needs a reply to go on.
fn Stage.read_burst(edit self) fails Problem {
  claim if succeeds { @output() == old @output() + received() }

  var probe = tui.Pane.new(1, 1, 0), is_asked = needs_reply(edit probe, @unrecorded)
  while not is_asked and Clock.monotonic() <= @end_of_burst() {
    // If the shell has exited, that's for a later move to report.
    output = @read_ahead() catch :shell_gone { return }
    is_asked = needs_reply(edit probe, output)
  }
}

// Whether a program queries the terminal here, or the shell asks for its receipt.
fn needs_reply(edit probe: tui.Pane, output: [u8]) -> Bool {
  not probe.push(output).is_empty() or output.contains(session.end_beacon)
}

// No more than this is searched for the rest of an overwrite, so that a flood isn't held up.
const one_go_bytes = 4096

fn Stage.is_sighting_false(edit self, words: Str, sighting: Sighting) -> Bool fails Problem {
  claim if succeeds { @output() == old @output() + received() }

  loop {
    _ = @read_ahead()
    if Clock.monotonic() >= @end_of_burst() { break }
  }

  // Even a last read that came late counts, since it may only have waited for the watcher.
  output = @unrecorded_by(Clock.monotonic())
  @watcher.is_sighting_false(words, sighting, output[sighting.size..].first_items(one_go_bytes))
}

// If a take can't show all of a result's burst before it rests, the end of the line looks best. But
// the rest of the line has to wait too if it has the next result, or would push this one off the
// screen.
fn Stage.finish_line(edit self, previous: Move?, next: Move?) fails Problem {
  claim if succeeds { @output() == old @output() + received() }

  some(:result(found)) = previous?.act else panic("a hold follows a result")
  following = @unrecorded_by(@end_of_burst())
  rest = following[..escapes.rest_of_line(following)]
  if rest.is_empty() { return }
  if next?.act is some(:result(text)) {
    var trial = copy @watcher
    if trial.push_until(matching.words_to_find(text), rest) is not none { return }
  }

  if not visibility.stays_through(@watcher.monitor.preview(), found, rest) { return }
  @bring_forward(rest.size)
  @record_watched(rest.size)
}

// Takes output that was read ahead to have come now, until this much is in `unrecorded`.
fn Stage.bring_forward(edit self, size: Size) {
  claim @output() == old @output()

  while @unrecorded.size < size {
    invariant @output() == old @output()

    Arrival { at, bytes } = @ahead.pop_front() else panic("that much has been read")
    count = min(size - @unrecorded.size, bytes.size)
    @unrecorded.extend(bytes[..count])
    if count < bytes.size {
      @ahead.push_front(Arrival { at, bytes: copy bytes[count..] })
    }
  }
}

fn Stage.press_in_shell(edit self, stroke: tui.Keystroke, delay: Int) fails Problem {
  claim if succeeds { @output() == old @output() + received() }

  @let_pass(delay)
  @press(stroke)
}

fn Stage.press_in_command(edit self, stroke: tui.Keystroke, delay: Int) fails Problem {
  claim if succeeds { @output() == old @output() + received() }

  @let_pass(delay)
  if @watcher.session.phase is :ended | :at_prompt(_) { fail Problem.ended_early }
  @press(stroke)
}

fn Stage.press(self, stroke: tui.Keystroke) fails Problem { send(@encode(stroke)) }

fn Stage.encode(self, stroke: tui.Keystroke) -> List<u8> {
  @watcher.monitor.pane.encode_event(:key(stroke.key, stroke.mods), 0, 0)
}

// Waits for more output, until the clip is `deadline` long at the most.
fn Stage.receive(edit self, deadline: Int) fails Problem {
  claim if succeeds { @output() == old @output() + received() }

  arrival = @ahead.pop_front() else listen(@clip_start + deadline * 1us)
  @unrecorded.extend(arrival.bytes)
  @elapsed = Micros.of((arrival.at - @clip_start).micros()) else fail Problem.too_long
}

fn listen(deadline: MonotonicTime) -> Arrival fails Problem {
  claim if succeeds { received() == result.bytes } else { received() == [] }

  if tasks.is_canceled() { fail Problem.interrupted }
  bytes: List<u8> = match Shell.receive(max(deadline - Clock.monotonic(), 1us)) {
    :output(output) => output
    :quiet => []
    :closed | :malformed => fail Problem.shell_gone
    :timed_out | :canceled => fail Problem.interrupted
  }

  Arrival { at: Clock.monotonic(), bytes }
}

fn Stage.record_watched(edit self, size: Size) fails Problem {
  claim @output() == old @output() and @unrecorded.size == old @unrecorded.size - size

  for byte in @unrecorded[..size] { @watcher.push(byte) }
  @record(size)
}

// Moves the bytes that were watched into the clip, and answers what they ask of the
// terminal.
fn Stage.record(edit self, size: Size) fails Problem {
  claim @output() == old @output() and @unrecorded.size == old @unrecorded.size - size

  if size == 0 { return }
  bytes = copy @unrecorded[..size]
  @unrecorded.remove_range(0, size)
  replies = @watcher.flush()
  @pieces.push(Piece { at: @elapsed, bytes })
  if not replies.is_empty() { send(replies) }
}

fn send(bytes: [u8]) fails Problem {
  match Shell.send(bytes) {
    :sent | :cut_short(:sent) => {}
    :closed | :cut_short(:closed) | :malformed => fail Problem.shell_gone
    :timed_out => fail Problem.not_reading
    :canceled => fail Problem.interrupted
  }
}
