// Programs for tests, which paint a screen of 40x5 in all sorts of ways, and a plain model of when
// a result appears on it.
import extra/tui

// How a program gets to where it draws.
pub table Motion | sequence: Str {
  stay           | ""
  back           | "\u{8}"
  back_two       | "\u{8}\u{8}"
  line_start     | "\r"
  new_line       | "\r\n"
  tab            | "\t"
  up             | "\u{1b}[A"
  down           | "\u{1b}[B"
  forward        | "\u{1b}[C"
  home           | "\u{1b}[H"
  second_row     | "\u{1b}[2;3H"
  margin         | "\u{1b}[2;39H"
  last_row       | "\u{1b}[5;2H"
}

// What it does there.
pub table Paint | sequence: Str {
  a             | "a"
  b             | "b"
  word          | "cab"
  words         | "b a"
  styled        | "c\u{1b}[1mb\u{1b}[m"
  wide          | "漢é"
  spaces        | "  "
  repeated      | "c\u{1b}[2b"
  box_lines     | "\u{1b}(0qq\u{1b}(B"
  replace_rest  | "\u{1b}[Kba"
  shorten       | "a\u{1b}[K"
  erase_rest    | "\u{1b}[K"
  erase_start   | "\u{1b}[1K"
  erase_line    | "\u{1b}[2K"
  replace_line  | "\u{1b}[2K\rb"
  rub_out       | " \u{8}"
  erase_below   | "\u{1b}[J"
  erase_char    | "\u{1b}[X"
  delete_char   | "\u{1b}[P"
  insert_blank  | "\u{1b}[@"
  delete_line   | "\u{1b}[M"
  insert_line   | "\u{1b}[L"
  scroll_up     | "\u{1b}[S"
  scroll_down   | "\u{1b}[T"
  other_screen  | "\u{1b}[?1049h"
  main_screen   | "\u{1b}[?1049l"
}

pub data Update { motion: Motion, paint: Paint }
pub type Updates = List<Update> where 1 <= it.size <= 16

pub fn Update.output(self) -> Text { @motion.sequence + @paint.sequence }

// No update prints a capital, so what's here is never printed afresh.
pub const first_screen = "\u{1b}[H\u{1b}[2JAB CA BA\r\nB AC\r\n\r\nCA B"

// The screen after the first `count` updates.
pub fn screen_after(updates: Updates, count: Size) -> tui.Pane {
  var pane = tui.Pane.new(40, 5, 0)
  _ = pane.push(first_screen)
  for update in updates[..count] { _ = pane.push(update.output()) }
  pane
}

// What a viewer reads, with one space for each gap.
pub fn reading_of(pane: tui.Pane) -> Text {
  var lines = ""
  for row in 0..5 {
    for each in pane.row(pane.lines_scrolled + row) { lines.add(each.text) }
  }

  lines.words().list().join(" ")
}

fn copies_of(result: Str, pane: tui.Pane) -> Int {
  reading = reading_of(pane)
  var copies = 0
  for at in 0..reading.size {
    if reading.bytes[at..].starts_with(result) { copies += 1 }
  }

  copies
}

// The first update that paints a copy of the result that wasn't there.
pub fn first_to_bring(result: Str, updates: Updates) -> Size? {
  for i, update in updates {
    var before = screen_after(updates, i)
    _ = before.push(update.motion.sequence)
    if copies_of(result, screen_after(updates, i + 1)) > copies_of(result, before) { return i }
  }

  none
}

// What a program draws after the result QR, when the script's next result is Z.
pub type Drawing = update(Update) | lines(count: Few) | same_result | next_result
pub type Few = Int where 0 <= it <= 5

pub fn Drawing.output(self) -> Text {
  match self {
    :update(update) => update.output()
    :lines(count) => "line\r\n".repeat(count)
    :same_result => "QR"
    :next_result => "Z"
  }
}

// It comes `lull` ms after the one before.
pub data Follower { lull: Lull, drawing: Drawing }
pub type Lull = Int where 0 <= it <= 12
pub type Followers = List<Follower> where it.size <= 6
