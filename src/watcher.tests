fn Watcher.push_all(edit self, output: Str) {
  for byte in output.bytes { @push(byte) }
}

fn prompt(count: Int, status: Int) -> Text { "$ \u{1b}]{prompt_beacon};{count};{status}\u{7}" }

fn running() -> Watcher {
  var watcher = Watcher.new(80, 24)
  watcher.push_all("\u{1b}]{command_beacon}\u{7}")
  watcher
}

// Returns the output that's left once the result has appeared.
fn Watcher.find(edit self, result: Str, output: Str) -> Text? {
  output[(try @push_until(words_to_find(result), output)).size..]
}

fn left_after(result: Str, output: Str) -> Text? {
  var watcher = running()
  watcher.find(result, output)
}

test "a result is found at its last byte, whatever its styles and spacing" {
  expect left_after("3 passed", "ok: 3 passed in 1s") == " in 1s"
  expect left_after("3 passed", "\u{1b}[1;32m\u{1b}[K3\u{1b}(B\u{1b}[m pass\u{1b}[0med!") == "!"
  expect left_after("3  passed", "3\t\r\n passed") == ""
  expect left_after("3 passed", "3\u{1b}[5;9Hpassed") == ""
  expect left_after("✓ café", "✓ café.") == "."
}

test "a space that doesn't break is a gap too" {
  expect left_after("Done at 9:41 AM", "Done at 9:41\u{202f}AM.") == "."
}

test "text that a viewer wouldn't read isn't a result" {
  expect left_after("12", "1\r\n2\r\n") is none
  expect left_after("32m", "\u{1b}[32m") is none
  expect left_after("Done", "\u{1b}]0;Done\u{7}") is none
  expect left_after("Done", "\u{1b}]8;;Done\u{1b}\\Done.") == "."
}

test "the echo of a command isn't its result" {
  var watcher = Watcher.new(80, 24)
  watcher.push_all(prompt(1, 0))
  watcher.command_entered()
  expect watcher.find("hi", "echo hi\r\n\u{1b}]{command_beacon}\u{7}hi!") == "!"
}

test "the echo of an answer isn't its result, even if it's late" {
  echoed = each(1..=5)
  var watcher = running()
  watcher.push_all(">>> {"4 / 2"[..echoed]}")
  watcher.line_entered("4 / 2")
  expect watcher.find("2", "{"4 / 2"[echoed..]}\r\n2.0") == ".0"
}

type Indent = Int where 0 <= it <= 4

test "once any key of an answer is echoed, even a space, the rest of its echo isn't a result" (
  indent: Indent,
  pick: u8,
) {
  line = "{" ".repeat(indent)}4 / 2"
  echoed = 1 + Int(pick) % line.size
  var watcher = running()
  watcher.push_all(">>> ")
  for at, key in line.bytes {
    watcher.key_typed([key])
    if at < echoed { watcher.push(key) }
  }

  watcher.line_entered(line)
  expect watcher.find("2", "{line[echoed..]}\r\n2.0") == ".0"
}

test "neither the prompt's space nor another kind of gap is the echo of an indentation" {
  var watcher = running()
  watcher.push_all("Password: ")
  for key in "  yes".bytes { watcher.key_typed([key]) }
  watcher.push_all(each("", "tick\r\n", "\u{1b}[H"))
  watcher.line_entered("  yes")
  expect watcher.find("yes", "yes!") == "!"
}

test "an answer that a line editor draws again is still an echo" {
  var watcher = running()
  for size in 1..=3 {
    watcher.key_typed("6*7"[size - 1..size])
    watcher.push_all("\r>>> {"6*7"[..size]}")
  }

  watcher.line_entered("6*7")
  expect watcher.find("6*7 42", "\r\n42") is none
}

test "an echo on the screen doesn't stand in for a result that never came" {
  var watcher = Watcher.new(80, 24)
  watcher.push_all("{prompt(1, 0)}count é 12")
  watcher.command_entered()
  expect watcher.find("12", "\r\n\u{1b}]{command_beacon}\u{7}1\u{8}2") is none
  _ = watcher.flush()
  expect watcher.monitor.text() == "$ count é 12\n2"
}

test "an answer that isn't echoed doesn't hide its result" {
  var watcher = running()
  watcher.push_all("Password: ")
  watcher.line_entered("yes")
  expect watcher.find("yes", "yes!") == "!"
}

test "stars that mask an answer aren't the start of its echo, though it begins with one" {
  var watcher = running()
  for key in "*Sx".bytes {
    watcher.key_typed([key])
    watcher.push_all("*")
  }

  watcher.line_entered("*Sx")
  expect watcher.find("Success", "\r\nSuccess!") == "!"
}

table Symbol | text: Str {
  star       | "*"
  dot        | "."
  letter     | "a"
}

// A key, and what the program shows for it.
type Keys = List<(Symbol, Symbol?)> where 1 <= it.size <= 6
type Symbols = List<Symbol> where 1 <= it.size <= 6

// The answer and the result are made of the same few characters.
test "whatever is shown as an answer is typed, the line after it is the command's own" (
  keys: Keys,
  result: Symbols,
) {
  var watcher = running(), line = ""
  for (key, response) in keys {
    line.add(key.text)
    watcher.key_typed(key.text)
    watcher.push_all(response?.text else "")
  }

  watcher.line_entered(line)
  text = result.map(symbol => copy symbol.text).join("")
  expect watcher.find(text, "\r\n{text}!") == "!"
}

test "a new prompt ends the command, and one that's drawn again doesn't" {
  var watcher = Watcher.new(80, 24)
  watcher.push_all(prompt(1, 0))
  expect watcher.phase == :at_prompt(0)
  watcher.command_entered()
  watcher.push_all(prompt(1, 0))
  expect watcher.phase == :starting
  watcher.push_all(prompt(2, 127))
  expect watcher.phase == :at_prompt(127)
}

test "the rest of a line stops at anything that could move or erase it" {
  expect rest_of_line(" in 1s\r\nmore") == 6
  expect rest_of_line("\u{1b}[m\u{1b}[K!\n") == 7
  expect rest_of_line("!{each("\u{1b}[2J", "\u{1b}[2K", "\u{8}", "\u{1b}[", "\u{1b}", "")}") == 1
}

test "no output makes the watcher panic" (output: List<u8>, more: List<u8>) {
  var watcher = running()
  for byte in output { watcher.push(byte) }
  if watcher.push_until("a b", more) is some(sighting) and sighting.change is some(change) {
    _ = watcher.is_half_finished("a b", change, output)
  }

  expect rest_of_line(output) <= output.size
}
