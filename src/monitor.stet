// The screen as the output is watched, which also knows what's only the echo of a typed line.
import extra/tui

// This follows each character of an echo. It's a variation selector, so it takes no column, and
// stays with its cell through any scrolling. It's never recorded.
const echo_mark = "\u{e01ef}"

pub type Monitor {
  pub readonly pane: tui.Pane,
  // Output waits here until it's whole, so that a mark or a query never lands in the middle of a
  // character or a sequence.
  undrawn: List<u8> = [],
  unfinished: Size = 0,  // How much of that is a sequence that hasn't ended.
  replies: Text = "",
}

pub fn Monitor.new(columns: tui.Dimension, rows: tui.Dimension) -> Monitor {
  Monitor { pane: tui.Pane.new(columns, rows, 0) }
}

pub fn Monitor.push(edit self, byte: u8, is_in_sequence: Bool) {
  @undrawn.push(byte)
  @unfinished = if is_in_sequence { @unfinished + 1 } else { 0 }
}

// Marks the character that has just been pushed, if all of it has been.
pub fn Monitor.mark_echo(edit self) {
  if @whole_size() == @undrawn.size { @undrawn.extend(echo_mark) }
}

// Draws what's been pushed, and returns the replies to its queries.
pub fn Monitor.flush(edit self) -> Text {
  @draw()
  replace(edit @replies, "")
}

fn Monitor.whole_size(self) -> Size {
  @undrawn[..@undrawn.size - @unfinished].trim_partial_char().size
}

fn Monitor.draw(edit self) {
  size = @whole_size()
  @replies.add(@pane.push(@undrawn[..size]))
  @undrawn.remove_range(0, size)
}

pub fn Monitor.text(self) -> Text { @pane.frame(0).text().replace(echo_mark, "").trim_end() }

// Whether the screen has these words, apart from any echo. Gaps are ignored.
pub fn Monitor.shows(edit self, words: Str) -> Bool {
  @draw()
  top = @pane.lines_scrolled
  without_gaps(read_rows(@pane, top, top + @pane.rows)).contains(without_gaps(words))
}

fn without_gaps(text: [u8]) -> List<u8> { text.filter(byte => not byte.is_space()) }

// The text of these rows, numbered as `Pane.row` does. An echo reads as NULs, which no result has.
fn read_rows(pane: tui.Pane, first: Size, end: Size) -> List<u8> {
  var text = ""
  for number in first..end {
    for run in pane.row(number) {
      var rest = run.text[..]
      while rest.cut_text(echo_mark) is (before, some(after)) {
        text.add(before)
        _ = text.pop()
        text.push(0)
        rest = after
      }

      text.add(rest)
    }
  }

  text.into_bytes()
}
