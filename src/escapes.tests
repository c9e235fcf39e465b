// What the last byte of this output does. In it, ^ stands for Escape.
fn last_token(output: Str) -> Token {
  var lexer = Lexer.new(), token = Token.nothing
  for byte in output.replace("^", "\u{1b}").bytes { token = lexer.push(byte) }
  token
}

test "a sequence takes effect with its last byte, even if it cuts another short" {
  before = each("", "a", "^[1m", "^[12", "^]0;title", "^]0;title\u{7}", "^(B")
  (output, token) = each<(Str, Token)>(
    ("^[2;3", :nothing),
    ("^[2;3H", :move),
    ("^[2;3HH", :text),
    ("^[K", :erase_rest),
    ("^[2K", :edit_row),
    ("^M", :edit_lines),
    ("^(0", :character_set(true)),
    ("^[?25l", :set_modes(false)),
    ("^7", :other),
  )

  expect last_token(before + output) == token
}

test "one sequence may name several modes" {
  var lexer = Lexer.new()
  for byte in "\u{1b}[?1049;6h".bytes { _ = lexer.push(byte) }
  expect Mode.all.filter(mode => lexer.has_named(mode)) == [:origin, :alternate_screen]
}

test "the rest of a line stops at anything that could move or erase it" {
  expect rest_of_line(" in 1s\r\nmore") == 6
  expect rest_of_line("\u{1b}[m\u{1b}[K!\n") == 7
  expect rest_of_line("!{each("\u{1b}[2J", "\u{1b}[2K", "\u{8}", "\u{1b}[", "\u{1b}", "")}") == 1
}
