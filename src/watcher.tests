import ./fake_shell { run_of, wait_for }
import ./matching
import ./paints { Updates }
import ./performer { Trouble }
import ./session { command_beacon, prompt_beacon }
import ./takes { filmed_demo, first_showing, take_of, view }

fn Watcher.push_all(edit self, output: Str) {
  for byte in output.bytes { @push(byte) }
}

fn prompt(count: Int, status: Int) -> Text { "$ \u{1b}]{prompt_beacon};{count};{status}\u{7}" }

fn running() -> Watcher {
  var watcher = Watcher.new(80, 24)
  watcher.push_all("\u{1b}]{command_beacon}\u{7}")
  watcher
}

// Returns the output that's left once the result has appeared.
fn Watcher.find(edit self, result: Str, output: Str) -> Text? {
  output[(try @push_until(matching.words_to_find(result), output)).size..]
}

fn left_after(result: Str, output: Str) -> Text? {
  var watcher = running()
  watcher.find(result, output)
}

test "a result is found at its last byte, whatever its styles and spacing" {
  expect left_after("3 passed", "ok: 3 passed in 1s") == " in 1s"
  expect left_after("3 passed", "\u{1b}[1;32m\u{1b}[K3\u{1b}(B\u{1b}[m pass\u{1b}[0med!") == "!"
  expect left_after("3  passed", "3\t\r\n passed") == ""
  expect left_after("3 passed", "3\u{1b}[5;9Hpassed") == ""
  expect left_after("✓ café", "✓ café.") == "."
}

test "a space that doesn't break is a gap too" {
  expect left_after("Done at 9:41 AM", "Done at 9:41\u{202f}AM.") == "."
}

test "text that a viewer wouldn't read isn't a result" {
  expect left_after("12", "1\r\n2\r\n") is none
  expect left_after("32m", "\u{1b}[32m") is none
  expect left_after("Done", "\u{1b}]0;Done\u{7}") is none
  expect left_after("Done", "\u{1b}]8;;Done\u{1b}\\Done.") == "."
}

test "the echo of a command isn't its result" {
  var watcher = Watcher.new(80, 24)
  watcher.push_all(prompt(1, 0))
  watcher.enter_pressed(:command)
  expect watcher.find("hi", "echo hi\r\n\u{1b}]{command_beacon}\u{7}hi!") == "!"
}

test "the echo of an answer isn't its result, even if it's late" {
  echoed = each(1..=5)
  var watcher = running()
  watcher.push_all(">>> {"4 / 2"[..echoed]}")
  watcher.enter_pressed(:answer("4 / 2"))
  expect watcher.find("2", "{"4 / 2"[echoed..]}\r\n2.0") == ".0"
}

type Indent = Int where 0 <= it <= 4

test "once any key of an answer is echoed, even a space, the rest of its echo isn't a result" (
  indent: Indent,
  pick: u8,
) {
  line = "{" ".repeat(indent)}4 / 2"
  echoed = 1 + Int(pick) % line.size
  var watcher = running()
  watcher.push_all(">>> ")
  for at, key in line.bytes {
    watcher.key_typed([key])
    if at < echoed { watcher.push(key) }
  }

  watcher.enter_pressed(:answer(line))
  expect watcher.find("2", "{line[echoed..]}\r\n2.0") == ".0"
}

test "neither the prompt's space nor another kind of gap is the echo of an indentation" {
  var watcher = running()
  watcher.push_all("Password: ")
  for key in "  yes".bytes { watcher.key_typed([key]) }
  watcher.push_all(each("", "tick\r\n", "\u{1b}[H"))
  watcher.enter_pressed(:answer("  yes"))
  expect watcher.find("yes", "yes!") == "!"
}

test "an answer that a line editor draws again is still an echo" {
  var watcher = running()
  for size in 1..=3 {
    watcher.key_typed("6*7"[size - 1..size])
    watcher.push_all("\r>>> {"6*7"[..size]}")
  }

  watcher.enter_pressed(:answer("6*7"))
  expect watcher.find("6*7 42", "\r\n42") is none
}

test "an echo on the screen doesn't stand in for a result that never came" {
  var watcher = Watcher.new(80, 24)
  watcher.push_all("{prompt(1, 0)}count é 12")
  watcher.enter_pressed(:command)
  expect watcher.find("12", "\r\n\u{1b}]{command_beacon}\u{7}1\u{8}2") is none
  _ = watcher.flush()
  expect watcher.monitor.text() == "$ count é 12\n2"
}

test "an answer that isn't echoed doesn't hide its result" {
  var watcher = running()
  watcher.push_all("Password: ")
  watcher.enter_pressed(:answer("yes"))
  expect watcher.find("yes", "yes!") == "!"
}

test "stars that mask an answer aren't the start of its echo, though it begins with one" {
  var watcher = running()
  for key in "*Sx".bytes {
    watcher.key_typed([key])
    watcher.push_all("*")
  }

  watcher.enter_pressed(:answer("*Sx"))
  expect watcher.find("Success", "\r\nSuccess!") == "!"
}

table Symbol | text: Str {
  star       | "*"
  dot        | "."
  letter     | "a"
}

// A key, and what the program shows for it.
type Keys = List<(Symbol, Symbol?)> where 1 <= it.size <= 6
type Symbols = List<Symbol> where 1 <= it.size <= 6

// The answer and the result are made of the same few characters.
test "whatever is shown as an answer is typed, the line after it is the command's own" (
  keys: Keys,
  result: Symbols,
) {
  var watcher = running(), line = ""
  for (key, response) in keys {
    line.add(key.text)
    watcher.key_typed(key.text)
    watcher.push_all(response?.text else "")
  }

  watcher.enter_pressed(:answer(line))
  text = result.map(symbol => copy symbol.text).join("")
  expect watcher.find(text, "\r\n{text}!") == "!"
}

test "a new prompt ends the command, and one that's drawn again doesn't" {
  var watcher = Watcher.new(80, 24)
  watcher.push_all(prompt(1, 0))
  expect watcher.session.phase == :at_prompt(0)
  watcher.enter_pressed(:command)
  watcher.push_all(prompt(1, 0))
  expect watcher.session.phase == :starting
  watcher.push_all(prompt(2, 127))
  expect watcher.session.phase == :at_prompt(127)
}

test "no output makes the watcher panic" (output: List<u8>, more: List<u8>) {
  var watcher = running()
  for byte in output { watcher.push(byte) }
  if watcher.push_until("a b", more) is some(sighting) and sighting.change is some(change) {
    _ = watcher.is_half_finished("a b", change, output)
  }

  expect escapes.rest_of_line(output) <= output.size
}

// The steps have commas between them, and < stands for a backspace.
fn steps_of(demo: Str) -> List<Text> {
  demo.replace("<", "\u{8}").split_text(", ").map(step => copy step)
}

test "a half-finished overwrite isn't a result, however it's written or split" {
  read_size = each(1, 4096)
  (overwrite, halfway) = each(
    ("<<20", "29"),
    ("\rPassed: 20", "29"),
    ("<<2^[1m0", "29"),
    ("^[9G2^[10G0", "29"),
    ("<<2, sleep 19, put 0", "29"),
    ("<0<<2", "10"),
    ("<<7^[J", "79"),
    ("< << <20", "1 "),
  )

  demo = "put Passed: 19 ok<<<, sleep 300, put {overwrite}, sleep 300, say "
  result = if overwrite.ends_with("J") { halfway } else { "{halfway} ok" }
  expect wait_for("wait Passed: {result}", steps_of(demo), read_size) is none
}

test "a result counts though the overwrite that brought it also showed it halfway" {
  demo = "put abexe, sleep 100, put ^[2G ^[3G ^[4G ^[6G, sleep 100"
  expect wait_for("wait a e", steps_of(demo), each(1, 4096)) == 100
}

// For each column, whether it has an a or a b, and whether that's then erased.
type Letters = List<(Bool, Bool)> where 1 <= it.size <= 12

test "what's left when letters are erased one by one in one go is a result, whatever came between" (
  letters: Letters,
) {
  var row = "#", left = "#", erasures = ""
  for i, (is_a, is_erased) in letters {
    letter = if is_a { "a" } else { "b" }
    row.add(letter)
    left.add(if is_erased { " " } else { letter })
    if is_erased { erasures.add("^[{i + 2}G^[X") }
  }

  if row.contains(matching.words_to_find(left)) { return }
  expect wait_for("wait {left}", steps_of("put {row}, sleep 100, put {erasures}, sleep 100")) == 100
}

test "text that's half rubbed out isn't a result" {
  expect wait_for(
    "wait a c",
    steps_of("put a bc, sleep 100, put <<  ^[m, sleep 100"),
    each(1, 4096),
  ) is none
}

test "a result that erasing brings is found, though the cursor then goes back" {
  back = each("<", "<<<<\r", "\r>", "\r|1|2|3|4|5|6")
  demo = "put - 3/3 not ready, sleep 100, put ^[7G^[4P{back}, sleep 100"
  expect wait_for("wait 3/3 ready", steps_of(demo), each(1, 4096)) == 100
}

test "a result that both halves of an overwrite show is found" {
  demo = each("put 0 ok|ok^[A\r, sleep 100, put 1^[K", "put |  ok, sleep 100, put ^[A^[39G1^[2b")

  expect wait_for("wait 1 ok", steps_of(demo), each(1, 4096)) == 100
}

test "a result counts if one of the copies that an overwrite made is left" {
  expect wait_for("wait aa", steps_of("put a a, sleep 100, put <<a^[K"), each(1, 4096)) == 100
}

test "an overwrite that stalls for longer than a frame shows its first half" {
  expect wait_for(
    "wait Passed: 29",
    steps_of("put Passed: 19, sleep 300, put <<2, sleep 21, put 0"),
  ) == 300
}

test "a finished change counts even if it's gone at once, as printed text does" {
  next = each("\r", "<<21", "<1", "\r^[K", "^[2J", "^[?1049h", "|1|2|3|4|5|6|7", "\rStopped now")
  expect wait_for(
    "wait Passed: 20",
    steps_of("put Passed: 19, sleep 300, put <<20{next}"),
    each(1, 4096),
  ) == 300
}

test "output that was read ahead of a result keeps its time" {
  demo = "put a=0 b=0, sleep 300, put \ra=0 b=0<<<<<1, sleep 7, put ^[7G1"
  expect wait_for("wait a=1\nwait b=1", steps_of(demo), each(1, 4096)) == 7
}

test "one overwrite can bring two results" {
  demo = "put a=0 b=0, sleep 300, put <<<<<1 b=1"
  expect wait_for("wait a=1\nwait b=1", steps_of(demo), each(1, 4096)) == 0
}

test "old text counts if it's printed afresh or comes back, but not if it stays or moves" {
  read_size = each(1, 4096)
  (output, wait) = each<(Str, Int?)>(
    ("\r3/3 ready", 100),
    ("\r3/3^[Cready", 100),
    ("\r2, sleep 100, put \r3", 200),
    ("|3/4 ready, sleep 100, put ^[3G3", 200),
    ("\r3", none),
    ("<y", none),
    ("<<^[Kdy", none),
    ("< << <dy", none),
    ("< <, sleep 100, put y", 200),
    ("|a|b|c|d|e|f", none),
    ("^[A^[M", none),
    ("^[H^M", none),
    ("^[5d^[Gx^[6d^[G3/3^[4d^[Gready", none),
  )

  demo = "put 3/3 ready, key, sleep 100, put {output}, sleep 100"
  expect wait_for("press x\nwait 3/3 ready", steps_of(demo), read_size) == wait
}

test "old text of two lines doesn't count when it scrolls down past the cursor" {
  demo = "put a|b|, key, sleep 100, put ^[T, sleep 100"
  expect wait_for("press x\nwait a b", steps_of(demo)) is none
}

test "a change in place keeps to the result's case and gaps" {
  (result, wait) = each<(Str, Int?)>(("a  1b", 100), ("A 1b", none), ("a1b", none), ("1 b", none))
  expect wait_for("wait {result}", steps_of("put a||0b, sleep 100, put \r1")) == wait
}

table Space | text: Str {
  plain     | " "
  no_break  | "\u{a0}"
  thin      | "\u{2009}"
  narrow    | "\u{202f}"
  wide      | "\u{3000}"
}

type Spaces = List<Space> where 1 <= it.size <= 3

test "any spaces make a gap, in the output or in the script, however the result is drawn" (
  printed: Spaces,
  awaited: Spaces,
  is_split: Bool,
) {
  gap = printed.map(space => copy space.text).join("")
  result = "3{awaited.map(space => copy space.text).join("")}ok"
  read_size: Size = if is_split { 1 } else { 4096 }
  for demo in [
    "sleep 100, put 3{gap}ok",
    "put 2{gap}ok, sleep 100, put \r3",
    "put 2{gap}ok, sleep 100, put \r3{gap}^[m",
    "put 3{gap}no, sleep 100, put <<ok",
  ] {
    expect wait_for("wait {result}", steps_of(demo), read_size) == 100
    expect wait_for("wait 3ok", steps_of(demo), read_size) is none
  }
}

// Puts each of these direction marks in before one of the text's characters, or at its end.
fn with_direction_marks(text: Str, picks: [(u8, u8)]) -> Text {
  marks = "\u{61c}\u{200e}\u{200f}\u{202a}\u{202b}\u{202c}\u{202d}\u{202e}\u{2066}\u{2067}\u{2068}\u{2069}".char_list()
  var chars = text.char_list()
  for (at, mark) in picks {
    chars.insert(Int(at) % (chars.size + 1), marks[Int(mark) % marks.size])
  }

  chars.map(char => "{char}").join("")
}

test "direction marks count for nothing, in the output or in the script, however it's drawn" (
  printed: [(u8, u8)],
  awaited: [(u8, u8)],
  is_split: Bool,
) {
  read_size: Size = if is_split { 1 } else { 4096 }
  for (old_text, output) in [
    ("", "3 é ✔"),
    ("3 é ✔", "\r3 é ✔"),
    ("2 é ✔", "\r3"),
    ("3 e x", "<<<é ✔"),
  ] {
    demo = "put {old_text}, key, sleep 100, put {with_direction_marks(output, printed)}, sleep 100"
    expect wait_for(
      "press x\nwait {with_direction_marks("3 é ✔", awaited)}",
      steps_of(demo),
      read_size,
    ) == 100
    expect wait_for(
      "press x\nwait {with_direction_marks("3é", awaited)}",
      steps_of(demo),
      read_size,
    ) is none
  }
}

test "text that only looks like a result isn't one" {
  (output, result) =
    each(("e\u{301}", "é"), ("✔\u{fe0f} a", "✔ a"), ("\u{430}", "a"), ("a\u{200e}b", "a b"))
  expect wait_for("wait {result}", steps_of("say {output}")) is none
}

test "output that only spells a result from different places doesn't print it afresh" {
  demo = "put ^[4Hb^[3H, sleep 100, put ba, sleep 100"
  expect wait_for("wait b b", steps_of(demo)) is none
}

test "a change is still found after a flood of plain lines" {
  (change, result) =
    each(("<1", "a1"), ("\rb", "b0"), ("^[Gb", "b0"), ("^[Ax", "z x a0"), ("^Mx", "z x a0"))
  expect wait_for("wait {result}", steps_of("put {"z|".repeat(50)}a0, sleep 100, put {change}"))
    == 100
}

test "a move in the output isn't a gap unless the screen has one" {
  expect wait_for("wait 3 passed", steps_of("put 3^[2Gpassed")) is none
}

test "a line that is inserted into wrapped text makes a gap" {
  expect wait_for("wait a b", steps_of("put ^[40Gab, sleep 100, put ^[L")) == 100
}

test "a change is found where the cursor's rows are counted from a margin" {
  expect wait_for("wait 3/3", steps_of("put ^[4;6r^[?6h0/3, sleep 100, put \r3"), each(1, 4096))
    == 100
}

test "an echo is no part of a result, though it's beside the output or comes back" {
  read_size = each(1, 4096)
  (lines, demo) = each(
    ("wait demo World", "say World"),
    ("press q\nwait demo", "put ^[?1049h, key, put ^[?1049l"),
    ("type Zoë\nwait Zoë World", "put Name? , ask, say World"),
    ("type Zoë\nwait Zoë!", "put Name? , ask, put ^[A^[10G!"),
    ("type Zoë\nwait Z", "put Name? , ask, put ^[A^[5G:"),
    ("type Zoë\nwait Zoë", "ask, put ^[?1049h, sleep 100, put ^[?1049l"),
  )

  expect wait_for(lines, steps_of(demo), read_size) is none
}

// It's what curses would send to erase the line and show this message.
test "a result that's drawn over a prompt may keep the answer" {
  expect wait_for(
    "type Zoë\nwait Name: Z",
    steps_of("put Name? , ask, put ^[A^[5G:"),
    each(1, 4096),
  ) == 0
}

test "what a program draws while a line is typed can become a part of a result" {
  demo = "sleep 900, put ^7^[4;1H0/3 ready^8, ask, sleep 100, put ^[4;1H3"
  expect wait_for("type yes please\nwait 3/3 ready", steps_of(demo), each(1, 4096)) == 100
}

test "a dashboard's results appear on their cues, though only a digit changes" {
  var demo: List<Text> = ["put ^[?1049h^[H^[2JNAME   READY|shop   0/3 ready"]
  for count in 1..=3 { demo.extend(["sleep 300", "put ^[2;8H{count}"]) }
  demo.extend(["key", "put ^[?1049l"])
  recording = filmed_demo("cue 4 1/3 ready\ncue 6 3/3 ready\npress enter\nend 9", demo)
  expect first_showing(recording, "1/3 ready") == 4_000_000
  expect first_showing(recording, "3/3 ready") == 6_000_000
}

test "a counter's result appears on its cue, and not when it's printed again" {
  recording = filmed_demo("cue 5 Uploading 100%\ncue 6 Finished\nend 8", [
    "put Uploading  50%",
    "sleep 300",
    "say \u{8}\u{8}\u{8}\u{8}100%",
    "sleep 2000",
    "say Summary: Uploading 100%|Finished",
  ])

  expect first_showing(recording, "Uploading 100%") == 5_000_000
  expect first_showing(recording, "Finished") == 6_000_000
}

test "a result may reuse text from before the last result" {
  recording = filmed_demo("wait web: ready\ncue 5 db: ready\nend 7", [
    "say web: starting|db: starting",
    "sleep 300",
    "put ^[2A^[6G^[Kready^[2B\r",
    "sleep 300",
    "put ^[1A^[5G^[Kready^[1B\r",
  ])

  expect first_showing(recording, "db: ready") == 5_000_000
}

// The result is any few characters that are on the screen at some point, so it may be old or new.
test "however it's drawn, a result comes on at its cue, and is only missed if it never comes on" (
  updates: Updates,
  pick: (u8, u8, u8),
  is_split: Bool,
) {
  reading = paints.reading_of(paints.screen_after(updates, Int(pick.0) % (updates.size + 1)))
  chars = reading.char_list()
  if chars.is_empty() { return }
  picked = chars[Int(pick.1) % chars.size..].first_items(1 + Int(pick.2) % 6)
  result = picked.map(char => "{char}").join("").trim()
  if result.is_empty() { return }

  var demo: List<Text> = ["put {paints.first_screen}", "key"]
  for update in updates { demo.extend(["sleep 100", "put {update.output()}"]) }
  demo.extend(["sleep 100", "put ^[2J"])
  text = "size 40x5\nrun demo\npress x\ncue 10 {result}"
  read_size: Size = if is_split { 1 } else { 4096 }
  first = paints.first_to_bring(result, updates) else {
    expect run_of(text, demo, read_size) fails Trouble { problem: :ended_silently, .. }
    return
  }

  recorded = run_of(text, demo, read_size)
  expect recorded.clips.first_where(clip => clip.act is :result(_))?.length == (first + 1) * 100_000
  recording = take_of(text, recorded) else panic("there's room for the cue")
  expect view(recording, 9_999_999).0
    == paints.screen_after(updates, first).frame(0).text().trim_end()
  expect view(recording, 10_000_000).0.words().list().join("").contains(result.replace(" ", ""))
}
