// What a command has printed, as one run of text. It's far quicker to search than the screen, so it
// tells the watcher when the screen is worth reading.
//
// The text comes in strokes, each of which is what's written at one place.
import ./matching
import ./script

pub const backspace: u8 = 0x08

pub type Transcript {
  // What has been shown since `clear`, without styles, and with one space for each gap.
  pub readonly text: List<u8> = [],
  // Whether that ends with a real space, and not another gap.
  pub readonly is_after_space: Bool = false,
  stroke_start: Size = 0,              // Where the current stroke is in `text`.
  is_stroke_unclear: Bool = false,     // Whether it draws characters that aren't in its bytes.
  pub is_drawing_lines: Bool = false,  // Whether letters stand for the lines of boxes.
  // How many lines have been printed one after another, without going back over any text.
  plain_lines: Int = 0,
  is_after_return: Bool = false,  // Whether the cursor has gone back to the start of this line.
  was_printed: [Bool; 128] = [false; 128],  // For each character of ASCII, since the demo began.
}

pub fn Transcript.new() -> Transcript { Transcript {} }

pub fn Transcript.clear(edit self) {
  @text.clear()
  @is_after_space = false
  @stroke_start = 0
  @plain_lines = 0
}

// Adds a byte from outside any sequence. One that `is_left_out` is on the screen all the same.
pub fn Transcript.add(edit self, byte: u8, is_left_out: Bool) {
  match byte {
    '\n' => {
      @plain_lines += 1
      @is_after_return = false
    }
    '\r' => @is_after_return = true
    transcript.backspace => @end_plain_lines()
    else => {}
  }

  if @is_drawing_lines { @is_stroke_unclear = true }
  @is_after_space = byte == ' '
  if byte.is_space() { @add_gap() }
  if not matching.is_visible(byte) { return }

  if not is_left_out { @text.push(byte) }
  if byte < 128 { @was_printed[byte] = true } else { @simplify_last_char() }
}

fn Transcript.add_gap(edit self) {
  if @text.last() != ' ' { @text.push(' ') }
}

// A direction mark, or a space that isn't ASCII, is only known by its last byte.
fn Transcript.simplify_last_char(edit self) {
  for size in 2..=3 {
    (char, width) = @text.decode_char(@text.size - size) else continue
    if width != size or not (char.is_space() or script.is_direction_mark(char)) { continue }
    @text.truncate(@text.size - size)
    if char.is_space() { @add_gap() }
    @stroke_start = min(@stroke_start, @text.size)
    return
  }
}

// The cursor may have gone back over text.
pub fn Transcript.end_plain_lines(edit self) { @plain_lines = 0 }

// The screen's text is about to be written to or erased.
pub fn Transcript.begin_change(edit self) {
  if @is_after_return { @end_plain_lines() }
}

pub fn Transcript.make_stroke_unclear(edit self) { @is_stroke_unclear = true }

// The stroke goes on, but its text so far no longer counts.
pub fn Transcript.empty_stroke(edit self) { @stroke_start = @text.size }

pub fn Transcript.end_stroke(edit self) {
  @empty_stroke()
  @is_stroke_unclear = false
}

fn Transcript.stroke(self) -> [u8] { @text[@stroke_start..].trim_partial_char().trim() }

pub fn Transcript.is_stroke_blank(self) -> Bool { not @is_stroke_unclear and @stroke().is_empty() }

// Whether the stroke so far could have completed the words with text that was on a screen of this
// many rows.
pub fn Transcript.could_complete(self, words: Str, is_stroke_over: Bool, rows: Size) -> Bool {
  if not @is_stroke_unclear {
    // One screenful of plain lines takes the cursor to the bottom, and the next scrolls the rest
    // away. Then the screen has nothing that isn't in `text`.
    if @plain_lines >= 2 * rows { return false }

    // A stroke that only erases is empty, and could join any two parts of the words.
    stroke = @stroke()
    could_end = not stroke.is_empty() and words.bytes.ends_with(stroke)
    if not (could_end or is_stroke_over and matching.could_begin(words, stroke)) { return false }
  }

  words.bytes.all(byte => byte == ' ' or byte >= 128 or @was_printed[byte])
}
