// Tells a terminal's escape sequences from its text, and says what they do to the screen's text.

const escape: u8 = 0x1b
const bell: u8 = 0x07
const cancel: u8 = 0x18

// What a byte of output does. A sequence takes effect with its last byte.
pub type Token =
  | text        // The byte is outside any sequence. It may be a control character.
  | nothing     // The sequence goes on, or was only a string or a change of style.
  | move        // Moves the cursor.
  | erase_rest  // Erases the row from the cursor on.
  | edit_row    // Erases or inserts in a row in any other way.
  | edit_lines  // May insert or delete lines.
  | scroll_down
  | repeat                            // Draws the last character again.
  | set_modes(is_on: Bool)            // `has_named` says which.
  | character_set(draws_lines: Bool)  // In one set, letters stand for the lines of boxes.
  | other

// Whether a program that only prints one line after another might send this.
pub fn Token.is_plain(self) -> Bool { self is :text | :nothing | :erase_rest | :character_set(_) }

pub type Mode = origin | bracketed_paste | alternate_screen

table mode_numbered(number: Int) -> Mode? {
  6                  => :origin
  2004               => :bracketed_paste
  47 or 1047 or 1049 => :alternate_screen
  else               => none
}

type State =
  | text
  | after_escape
  | before_character_set
  | control_sequence
  | string
  | string_after_escape

pub type Lexer {
  state: State = :text,
  inside: List<u8> = [],  // The parameters or the string of the latest sequence.
}

pub fn Lexer.new() -> Lexer { Lexer {} }

pub fn Lexer.is_in_sequence(self) -> Bool { @state is not :text }

// Whether this byte would be outside any sequence. Such a byte needn't be pushed.
pub fn Lexer.is_text(self, byte: u8) -> Bool { @state is :text and byte != escape }

// The string that pushing this byte would end. The same byte may end another sequence too.
pub fn Lexer.string_ended_by(self, byte: u8) -> [u8]? {
  is_end = @state is :string_after_escape or @state is :string and (byte == bell or byte == cancel)
  if is_end { @inside[..] } else { none }
}

pub fn Lexer.push(edit self, byte: u8) -> Token {
  match @state {
    :text => if @is_text(byte) { return :text } else { @state = :after_escape }
    :after_escape | :before_character_set | :string_after_escape => return @push_after_escape(byte)
    :control_sequence => if byte == escape {
      @state = :after_escape
    } else if byte is '@'..='~' {
      @state = :text
      return control_token(byte, not @inside.is_empty())
    } else {
      @inside.push(byte)
    }
    :string => match byte {
      escapes.bell | escapes.cancel => @state = :text
      escapes.escape => @state = :string_after_escape
      else => @inside.push(byte)
    }
  }

  :nothing
}

fn Lexer.push_after_escape(edit self, byte: u8) -> Token {
  picks_character_set = @state is :before_character_set
  @inside.clear()
  @state = match byte {
    '[' => :control_sequence
    ']' | 'P' | 'X' | '^' | '_' => :string
    '(' => :before_character_set
    escapes.escape | ' '..='/' => :after_escape
    else => :text
  }

  if picks_character_set { return :character_set(byte == '0') }
  if @is_in_sequence() or byte == '\\' { return :nothing }
  if byte == 'M' { :edit_lines } else { :other }
}

fn control_token(final: u8, has_parameters: Bool) -> Token {
  match final {
    'm' => :nothing
    'A'..='H' | 'd' | 'f' | '`' => :move
    'K' if not has_parameters => :erase_rest
    'K' | 'X' | 'P' | '@' => :edit_row
    'L' | 'M' => :edit_lines
    'T' => :scroll_down
    'b' => :repeat
    'h' | 'l' => :set_modes(final == 'h')
    else => :other
  }
}

// Whether the sequence that has just ended names this mode. It may name several.
pub fn Lexer.has_named(self, mode: Mode) -> Bool {
  numbers = @inside.strip_prefix("?") else return false
  numbers.split(';')
    .any(digits => digits.to_int() is some(number) and mode_numbered(number) == mode)
}

// How many of these bytes only finish the current line, with text and changes of style.
pub fn rest_of_line(bytes: [u8]) -> Size {
  claim result <= bytes.size

  var at: Size = 0
  while at < bytes.size {
    if bytes[at] >= ' ' or bytes[at] == '\t' {
      at += 1
    } else {
      at += style_size(bytes[at..]) else break
    }
  }

  at
}

// The size of the change of style that these bytes begin with, if they do.
pub fn style_size(bytes: [u8]) -> Size? {
  claim if result is some(size) { size <= bytes.size }

  if not bytes.starts_with("\u{1b}[") { return none }
  end = bytes.skip(2, parameter_bytes)

  // grep follows each change of color with K, which clears only what's ahead of the cursor.
  if bytes.get(end) == 'm' or bytes.get(end) == 'K' and end == 2 { end + 1 } else { none }
}

const parameter_bytes = ascii_set("0123456789;:")
