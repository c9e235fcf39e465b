// Follows the terminal's output a byte at a time, to find the very byte at which a result has
// appeared. The lexer says what each byte does, the session whose output it is, and the monitor
// keeps the screen and its echoes.
//
// It's the screen that decides whether a result has appeared, but reading that is slow. So it's
// only read around a stroke of the transcript that could be a part of the result.
import ./escapes { Lexer }
import ./matching
import ./monitor { Change, Monitor, Reach }
import ./passage { Passage }
import ./script { Columns, Rows }
import ./session { Session, end_beacon }
import ./tags
import ./transcript { Transcript }

// A read may end anywhere, so output that comes this soon after a change is taken to be in one go.
pub const one_go = 20ms

pub type Watcher {
  pub readonly session: Session = Session.new(),
  pub readonly monitor: Monitor,
  lexer: Lexer = Lexer.new(),
  recent: Transcript = Transcript.new(),  // What the command has shown since `forget`.
  baseline: Baseline? = none,
}

// A passage had this many copies of the result, until a change took one off or brought a false one.
data Baseline { at: Duration, row: Size, copies: Int }

pub fn Watcher.new(columns: Columns, rows: Rows) -> Watcher {
  Watcher { monitor: Monitor.new(columns, rows) }
}

// Brings the screen up to date, and returns the replies to what the output asked of the terminal. A
// receipt comes last, so that the shell throws away any reply that its command didn't wait for.
pub fn Watcher.flush(edit self) -> List<u8> { concat([@monitor.flush(), @session.take_receipts()]) }

// The result came onto the screen with the first `size` bytes. Unless it was printed afresh,
// `change` is what completed it. If it's in the prompt of a typed line, that's on `prompt_row`.
pub data Sighting { size: Size, change: Change?, prompt_row: Size? }

// Whether the output that follows could show it to be false.
pub fn Sighting.is_in_doubt(self) -> Bool { @change is not none or @prompt_row is not none }

// Pushes bytes until they bring these words onto the screen. It's none if they've all been pushed
// and the words haven't appeared. They arrived at `now`, counted from the start of the wait.
pub fn Watcher.push_until(edit self, words: Str, bytes: [u8], now: Duration = 0s) -> Sighting? {
  claim if result is some(sighting) { 1 <= sighting.size <= bytes.size }

  last = words.bytes.last() else panic("a result has some text")
  @end_stroke()

  // A counter may rub itself out many times in one read. So the look that an erasure needs is put
  // off for as long as the cursor only goes back along its row.
  var is_look_owed = false
  for at, byte in bytes {
    shown = @recent.text.size
    @push(byte)
    may_end_words = byte == last and @recent.text.size > shown
    is_afresh = may_end_words and @recent.text.ends_with(words)
    is_over = @is_stroke_over(bytes[at + 1..])
    goes_back = bytes.get(at + 1) is some('\r' | transcript.backspace)
    var is_due = is_afresh or (may_end_words or is_over) and @could_complete(words, is_over)
    if is_due and goes_back and @only_erases() {
      is_due = false
      is_look_owed = true
    }

    if is_due or is_look_owed and is_over and not goes_back {
      is_look_owed = false
      change = @monitor.study_change(words)
      if is_afresh and change.after.copies(words) > 0 and @monitor.has_just_drawn(words) {
        return Sighting { size: at + 1, change: none, prompt_row: change.after.prompt_row(words) }
      }

      if @brings_copy(change, words, now) {
        return Sighting { size: at + 1, change, prompt_row: change.after.prompt_row(words) }
      }
    }

    if is_over {
      if is_look_owed { @recent.empty_stroke() } else { @end_stroke() }
    }
  }

  none
}

// Text that's erased and put back in one go never left the screen, so that's no new copy. But a
// half-finished one was never on it, so one that follows it is new.
fn Watcher.brings_copy(edit self, change: Change, words: Str, now: Duration) -> Bool {
  (before, after) = (change.before.copies(words), change.after.copies(words))
  if @baseline is some(base) and base.row == change.row and now - base.at < one_go {
    return after > max(before, base.copies)
  }

  if after != before {
    @baseline = Baseline { at: now, row: change.row, copies: before }
  }

  after > before
}

// A stroke also ends with the output so far, since a frame may show the screen as it is then.
fn Watcher.is_stroke_over(self, next: [u8]) -> Bool {
  if next.is_empty() or @monitor.pending is some(:seam | :screen) { return true }
  if @lexer.is_in_sequence() or next[0] >= ' ' or escapes.style_size(next) is not none {
    return false
  }

  // Once a line has been cleared, what's then written on it is all that there is to look at.
  is_return = next[0] == '\r' or next.starts_with("\u{1b}[G") or next.starts_with("\u{1b}[1G")
  not (is_return and @monitor.undrawn.ends_with("\u{1b}[2K"))
}

fn Watcher.only_erases(self) -> Bool {
  @monitor.pending is some(:cursor) and @recent.is_stroke_blank()
}

fn Watcher.end_stroke(edit self) {
  if @monitor.pending is not none { @monitor.draw() }
  @recent.end_stroke()
}

// Whether the stroke so far could have completed the words with text that was on the screen.
fn Watcher.could_complete(self, words: Str, is_over: Bool) -> Bool {
  @session.can_show_result()
    and @monitor.pending is not none
    and @recent.could_complete(words, is_over, @monitor.pane.rows)
}

pub fn Watcher.is_sighting_false(self, words: Str, sighting: Sighting, following: [u8]) -> Bool {
  sighting.change is some(change) and @is_half_finished(words, change, following)
    or sighting.prompt_row is some(row) and @redraws_typed_line(row, following)
}

// A prompt that asks again is a result, but not one that's drawn again along with its answer.
fn Watcher.redraws_typed_line(self, row: Size, following: [u8]) -> Bool {
  var pane = @monitor.preview()
  _ = pane.push(following.cut_bytes(end_beacon).0.cut('\n').0)
  @monitor.echoes.is_in_place(pane, row)
}

// Whether the change that has just brought the words was only the first part of an overwrite, which
// the output that follows finishes.
pub fn Watcher.is_half_finished(self, words: Str, change: Change, following: [u8]) -> Bool {
  // The shell's prompt may land on the words too, but it's no part of the command's overwrite.
  var rest = following.cut_bytes(end_beacon).0, pane = @monitor.preview()
  top = pane.lines_scrolled
  while not rest.is_empty() {
    size = 1 + escapes.rest_of_line(rest[1..])
    _ = pane.push(rest[..size])
    if pane.lines_scrolled != top { return false }
    now = Passage.around(pane, @monitor.echoes, change.after.rows, words)
    match change.after.fate(change.before, words, now) {
      :standing => rest = rest[size..]
      :replaced => return false
      :half_finished => return true
    }
  }

  false
}

// What has been shown so far can't be a part of a result that's printed afresh.
pub fn Watcher.forget(edit self) {
  @recent.clear()
  @baseline = none
  @monitor.forget_blank_rows()
}

// A key other than Enter has been pressed by itself. Its echo counts as output.
pub fn Watcher.key_pressed(edit self) { @forget() }

// A key of a line has been typed into the running command.
pub fn Watcher.key_typed(edit self, sent: [u8]) {
  if not @monitor.echoes.is_typing() {
    @monitor.begin_line()
    @forget()
  }

  @monitor.echoes.expect_keys(sent)
}

// What Enter has ended.
pub type Entered =
  | command      // The shell's line.
  | answer(Str)  // A line that was typed into the running command.
  | nothing      // It was pressed by itself.

pub fn Watcher.enter_pressed(edit self, entered: Entered) {
  @session.enter_pressed()
  match entered {
    :command => {
      @session.begin_command()
      @monitor.echoes.forget()
    }
    :answer(typed) => @monitor.end_line(typed, @recent)
    :nothing => {}
  }

  @forget()
}

// Most bytes are text, so they take the shortest way.
pub fn Watcher.push(edit self, byte: u8) {
  if not @lexer.is_text(byte) { return @push_in_sequence(byte) }
  is_echo = @show(byte)
  @monitor.push(byte, is_in_sequence: false)
  if is_echo {
    @monitor.tag_last(if @session.phase is :running { tags.typed_tag } else { tags.hiding_tag })
  }
}

fn Watcher.push_in_sequence(edit self, byte: u8) {
  if @lexer.string_ended_by(byte) is some(string) { @session.read_beacon(string) }
  token = @lexer.push(byte)
  if not token.is_plain() { @recent.end_plain_lines() }
  match token {
    :move => _ = @show('\t')  // This makes a gap.
    :erase_rest | :edit_row => @begin_change(:cursor)
    :edit_lines => @begin_change(:seam)
    :scroll_down => @monitor.forget_blank_rows()
    :repeat => @begin_unclear_change(:cursor)
    :set_modes(is_on) => @follow_modes(is_on)
    :character_set(draws_lines) => @recent.is_drawing_lines = draws_lines
    :text | :nothing | :other => {}
  }

  @monitor.push(byte, is_in_sequence: @lexer.is_in_sequence())
}

fn Watcher.follow_modes(edit self, is_on: Bool) {
  if @lexer.has_named(:origin) { @monitor.is_in_origin_mode = is_on }
  if @lexer.has_named(:bracketed_paste) { @session.follow_bracketed_paste(is_on) }
  if @lexer.has_named(:alternate_screen) { @begin_unclear_change(:screen) }
}

fn Watcher.begin_unclear_change(edit self, reach: Reach) {
  @begin_change(reach)
  @recent.make_stroke_unclear()
}

fn Watcher.begin_change(edit self, reach: Reach) {
  @recent.begin_change()
  @monitor.begin_change(reach)
}

// Returns whether the byte is a part of an echo, as everything on the shell's own line is.
fn Watcher.show(edit self, byte: u8) -> Bool {
  @session.follow_text(byte)
  if not @session.can_show_result() { return matching.is_visible(byte) }
  if byte >= ' ' { @begin_change(:cursor) }
  is_echo = @monitor.echoes.take_expected(byte)

  // Until Enter the transcript has the echo too, to tell how much of it has come.
  @recent.add(byte, is_left_out: is_echo and not @monitor.echoes.is_typing())
  is_echo
}
