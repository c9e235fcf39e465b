// The screen as the output is watched, which also knows what's only the echo of a typed line.
import extra/tui
import ./echo { Echoes }
import ./passage { Passage, RowRange }
import ./tags { hiding_tag }
import ./transcript { Transcript }

// Where a change can bring text together.
pub type Reach =
  | cursor  // On the rows that it writes on.
  | seam    // Between the cursor's row and the one above, as when a line is deleted.
  | screen

// `row` is the first that it reached.
pub data Change { row: Size, before: Passage, after: Passage }

pub type Monitor {
  pub readonly pane: tui.Pane,
  pub echoes: Echoes = Echoes.new(),
  // Output waits here until it's whole, so that a tag or a query never lands in the middle of a
  // character or a sequence.
  pub readonly undrawn: List<u8> = [],
  unfinished: Size = 0,  // How much of that is a sequence that hasn't ended.
  replies: Text = "",
  // What the undrawn output may change. It's left undrawn, so that the screen can be read first.
  pub readonly pending: Reach? = none,
  pub is_in_origin_mode: Bool = false,  // The cursor's row isn't counted from the top, if so.
  // The screen is known to be blank from this row down, so a passage needn't read those again.
  blank_from: Size? = none,
}

pub fn Monitor.new(columns: tui.Dimension, rows: tui.Dimension) -> Monitor {
  Monitor { pane: tui.Pane.new(columns, rows, 0) }
}

pub fn Monitor.push(edit self, byte: u8, is_in_sequence: Bool) {
  @undrawn.push(byte)
  @unfinished = if is_in_sequence { @unfinished + 1 } else { 0 }
}

// Tags the character that has just been pushed, if all of it has been.
pub fn Monitor.tag_last(edit self, tag: Str) {
  if @whole_size() == @undrawn.size { @undrawn.extend(tag) }
}

// The first key of a line has been typed into the running command.
pub fn Monitor.begin_line(edit self) {
  @draw()
  @echoes.begin_line(@pane)
}

// Enter has followed that line. `shown` is what has come since its first key.
pub fn Monitor.end_line(edit self, typed: Str, shown: Transcript) {
  @draw()
  cursor = @cursor()
  @echoes.end_line(@pane, cursor, typed, shown)
}

// Draws what's been pushed, and returns the replies to its queries.
pub fn Monitor.flush(edit self) -> Text {
  @draw()
  replace(edit @replies, "")
}

fn Monitor.whole_size(self) -> Size {
  @undrawn[..@undrawn.size - @unfinished].trim_partial_char().size
}

pub fn Monitor.draw(edit self) {
  size = @whole_size()
  @replies.add(@pane.push(@undrawn[..size]))
  @undrawn.remove_range(0, size)
  if @blank_from is some(blank) and @pending is some(reach) {
    @blank_from = if reach is :cursor and not @is_in_origin_mode {
      max(blank, @cursor().1 + 1)
    } else {
      none
    }
  }

  @pending = none
}

// Call this if text may reach new rows other than by a stroke that's drawn by itself.
pub fn Monitor.forget_blank_rows(edit self) { @blank_from = none }

// The next byte begins or continues a change to the screen's text.
pub fn Monitor.begin_change(edit self, reach: Reach) {
  if @pending == reach { return }
  @draw()
  @pending = reach
}

// Draws the pending change, and reads the passage around it before and after.
pub fn Monitor.study_change(edit self, words: Str) -> Change {
  rows = @rows_to_change()
  before = Passage.around(@pane, @echoes, rows, words, @blank_from)
  @draw()
  after = Passage.around(@pane, @echoes, rows, words, @blank_from)
  if after.is_blank_below() { @blank_from = Size.of(rows.end - @pane.lines_scrolled) }
  Change { row: rows.first, before, after }
}

fn Monitor.rows_to_change(edit self) -> RowRange {
  top = @pane.lines_scrolled
  if @pending is some(:screen) or @is_in_origin_mode {
    return RowRange { first: top, end: top + @pane.rows }
  }

  (column, row) = @cursor()
  first = top + row
  if @pending is some(:seam) { return RowRange { first, end: first } }

  // No character has more columns than bytes.
  RowRange { first, end: first + (column + @undrawn.size) / @pane.columns + 1 }
}

// A frame would have the cursor too, but only while it's visible, and at the cost of every cell.
fn Monitor.cursor(edit self) -> (Size, Size) {
  reply = @pane.push("\u{1b}[6n")
  (row, column) = reply.trim_prefix("\u{1b}[").trim_suffix("R").cut(';')
  (some(x), some(y)) = (column?.to_int(), row.to_int()) else panic("a pane reports its cursor")
  (x - 1, y - 1)
}

// Whether the character that was drawn last is the end of a copy of the words.
pub fn Monitor.has_just_drawn(edit self, words: Str) -> Bool {
  // Hiding that character blots out the end of the copy that it completed, and of no other.
  var pane = copy @pane
  _ = pane.push(hiding_tag)
  blotted = tags.blot_out_hidden("{words}{hiding_tag}")
  rows = @rows_to_change()
  Passage.around(pane, @echoes, rows, blotted).copies(blotted) > 0
}

// A copy of the screen, to try the output that follows on.
pub fn Monitor.preview(self) -> tui.Pane {
  var pane = copy @pane
  _ = pane.push(@undrawn)
  pane
}

pub fn Monitor.text(self) -> Text { tags.without_tags(@pane.frame(0).text()).trim_end() }
