// Follows the terminal's output a byte at a time, to find the very byte at which a result has
// appeared or a command has ended.
import ./monitor { Monitor }
import ./script { Columns, Rows }

const escape: u8 = 0x1b
const bell: u8 = 0x07
const cancel: u8 = 0x18

// The shell prints these in invisible sequences. A prompt's mark goes on with `;COUNT;STATUS`.
pub const command_mark = "133;C;oncue"
pub const prompt_mark = "133;B;oncue"

pub type Phase =
  | starting  // The shell hasn't yet shown a prompt, or hasn't started on a line.
  | running
  | at_prompt(status: Int)

type Lexer = text | after_escape | control_sequence | string | string_after_escape

pub type Watcher {
  pub readonly phase: Phase = :starting,
  pub readonly monitor: Monitor,
  lexer: Lexer = :text,
  string: List<u8> = [],
  last_prompt: List<u8> = [],
  // What the command has shown since `forget`, without styles, and with one space for each gap.
  recent: List<u8> = [],
  is_typing: Bool = false,
  // The end of a typed line, whose echo is still to come.
  late_echo: Deque<u8> = Deque(),
}

pub fn Watcher.new(columns: Columns, rows: Rows) -> Watcher {
  Watcher { monitor: Monitor.new(columns, rows) }
}

// Brings the screen up to date, and returns the replies to what the output asked of the terminal.
pub fn Watcher.flush(edit self) -> Text { @monitor.flush() }

// A result as it's compared with the output.
pub fn words_of(text: Str) -> Text { text.words().list().join(" ") }

// Pushes bytes until the output ends with these words, and returns how many that took. It's none if
// they've all been pushed and the words haven't appeared.
pub fn Watcher.push_until(edit self, words: Str, bytes: [u8]) -> Size? {
  for at, byte in bytes {
    size = @recent.size
    @push(byte)
    if @recent.size > size and @recent.ends_with(words) and @monitor.shows(words) { return at + 1 }
  }

  none
}

// Only what's shown after this can be a result.
pub fn Watcher.forget(edit self) { @recent.clear() }

pub fn Watcher.command_entered(edit self) {
  @phase = :starting
  @late_echo.clear()
  @forget()
}

// A key of a line has been typed into the running command.
pub fn Watcher.key_typed(edit self, sent: [u8]) {
  if not @is_typing {
    @is_typing = true
    @late_echo.clear()
    @forget()
  }

  @expect_echo(sent)
}

fn Watcher.expect_echo(edit self, typed: [u8]) {
  for byte in typed {
    if byte != ' ' { @late_echo.push_back(byte) }
  }
}

// If the running command has echoed only a part of the line, as a remote one may have, the rest of
// the echo mustn't pass for a result.
pub fn Watcher.line_entered(edit self, typed: Str) {
  line = words_of(typed)
  @is_typing = false
  @late_echo.clear()

  // A line editor may have drawn the whole line again, over the keys that were marked as they came.
  if @recent.ends_with(line) { @monitor.mark_echo() }
  for echoed in reverse 1..line.size + 1 {
    if @recent.ends_with(line.bytes[..echoed]) {
      @expect_echo(line.bytes[echoed..])
      break
    }
  }

  @forget()
}

pub fn Watcher.push(edit self, byte: u8) {
  var is_echo = false
  match @lexer {
    :text => if byte == escape { @lexer = :after_escape } else { is_echo = @show(byte) }
    :after_escape => @push_after_escape(byte)
    :control_sequence => if byte == escape {
      @lexer = :after_escape
    } else if byte is '@'..='~' {
      @lexer = :text
      if byte is 'A'..='H' | 'd' | 'f' | '`' { _ = @show(' ') }  // These move the cursor.
    }
    :string => match byte {
      watcher.bell | watcher.cancel => @end_string()
      watcher.escape => @lexer = :string_after_escape
      else => @string.push(byte)
    }
    :string_after_escape => {
      @end_string()
      @push_after_escape(byte)
    }
  }

  @monitor.push(byte, is_in_sequence: @lexer is not :text)
  if is_echo { @monitor.mark_echo() }
}

fn Watcher.push_after_escape(edit self, byte: u8) {
  @lexer = match byte {
    '[' => :control_sequence
    ']' | 'P' | 'X' | '^' | '_' => :string
    watcher.escape | ' '..='/' => :after_escape
    else => :text
  }
}

// Returns whether the byte is a part of an echo, as everything on the shell's own line is.
fn Watcher.show(edit self, byte: u8) -> Bool {
  is_visible = byte > ' ' and byte != 0x7f
  if @phase is not :running { return is_visible }
  if byte.is_space() and @recent.last() != ' ' { @recent.push(' ') }
  if not is_visible { return false }

  is_echo = @late_echo.pop_front() == byte
  if not is_echo { @late_echo.clear() }
  if @is_typing or not is_echo { @recent.push(byte) }
  is_echo
}

fn Watcher.end_string(edit self) {
  @lexer = :text
  string = replace(edit @string, [])
  if string == command_mark.bytes {
    @phase = :running
  } else if string.starts_with(prompt_mark) and string != @last_prompt {
    // The count tells a new prompt from one that was only drawn again.
    (_, status) = string.cut_last(';')
    @phase = :at_prompt(status?.to_int() else return)
    @last_prompt = string
  }
}

// How many of these bytes only finish the current line, with text and changes of style.
pub fn rest_of_line(bytes: [u8]) -> Size {
  claim result <= bytes.size

  var at: Size = 0
  while at < bytes.size {
    if bytes[at] >= ' ' or bytes[at] == '\t' {
      at += 1
    } else if bytes[at..].starts_with("\u{1b}[") {
      end = bytes.skip(at + 2, parameter_bytes)

      // grep follows each change of color with K, which clears only what's ahead of the cursor.
      if not (bytes.get(end) == 'm' or bytes.get(end) == 'K' and end == at + 2) { break }
      at = end + 1
    } else {
      break
    }
  }

  at
}

const parameter_bytes = ascii_set("0123456789;:")
