import sim
import ./demos { moves_of }
import ./fake_shell { FakeShell, perform_script, wait_for }

with Shell = FakeShell.new()

fn output_of(clip: Clip) -> Text { clip.pieces.flat_map(piece => piece.bytes).utf8_lossy() }

// The output of each wait for a result, and of the hold that follows it.
fn results_of(recorded: Run) -> List<Text> {
  recorded.clips.filter(clip => clip.act is :result(_) | :hold).map(clip => {
    output_of(clip).replace("\u{1b}]{watcher.command_beacon}\u{7}", "")
  })
}

test "the keys are typed, and all the output is recorded in order, however it's split" {
  with Shell = FakeShell.new(each(1, 3, 4096)) {
    recorded =
      perform_script("run say Naïve?; ask; key; say Bye\nwait ve?\ntype Y\npress up\nrun say 2")
    expect Shell.keys == "say Naïve?; ask; key; say Bye\rY\r\u{1b}[Asay 2\r".bytes
    expect recorded.clips.flat_map(clip => clip.pieces.flat_map(piece => piece.bytes))
      == Shell.printed
  }
}

type Indent = Int where 0 <= it <= 9

test "a program gets all that follows `type ` as keys, at the line's speed, and no other spaces" (
  margins: (Indent, Indent),
  gaps: (Indent, Indent),
) {
  (before, after) = (" ".repeat(margins.0), " ".repeat(margins.1))
  answer = "{" ".repeat(gaps.0)}é{" ".repeat(gaps.1)}b"
  recorded = perform_script("typing 60..120\nrun {before}ask\n{before}type {answer}{after}")
  expect Shell.keys == "ask\r{answer}\r".bytes
  expect recorded.clips.filter(clip => clip.act is :key(_) | :enter(_)).sum(clip => clip.delay)
    == answer.char_count() * 100_000
}

test "a result's clip ends with its last byte, at the time that it arrived" {
  sim.set_max_delay(0ms)
  recorded = perform_script("run sleep 3000; say 3 passed in 1s|more; sleep 99\nwait passed")
  expect results_of(recorded) == ["\r\n3 passed", " in 1s\r\nmore\r\n"]
  clip = recorded.clips.first_where(each => each.act is :result(_)) else panic("no result")
  expect clip.length == 3_000_000 and clip.pieces.last()?.at == 3_000_000
}

test "results on one line are kept apart, and a repeated one is awaited again" {
  expect results_of(perform_script("run say ok, ok!; sleep 99\nwait ok\nwait ok"))
    == ["\r\nok", "", ", ok", "!\r\n"]
}

test "the performer types at the fastest speed, and pauses for the shortest time" {
  sim.set_max_delay(0ms)
  text = "typing 60..120\nreading 2..5\nrun say hi"
  planned = moves_of(text).map(move => move.span.shortest)
  expect planned.sum() == 2_000_000 + 600_000 + 2_000_000

  // A simulated sleep ends on a whole millisecond.
  expect perform_script(text).clips.map(clip => Int(clip.length))
    == planned.map(delay => delay.round_up(1000))
}

test "what's shown before a key isn't that key's result" {
  sim.set_max_delay(0ms)
  recorded = perform_script("run say A|B; key; sleep 500; say B\nwait A\npress n\nwait B")
  expect recorded.clips.last_where(clip => clip.act is :result(_))?.length == 500_000
}

test "a program that asks where the cursor is gets an answer" {
  _ = perform_script("run put ^[6n; key")
  expect Shell.keys.ends_with("\u{1b}[2;1R")
}

test "a result that isn't on the screen doesn't count" {
  expect perform_script("size 40x2\nrun say a|b|c\nwait a b c") fails Trouble {
    problem: :ended_silently,
    ..,
  }
}

test "a command that ends without its result fails at once, and shows the screen" {
  expect perform_script("run say Denied\nwait Deployed\nrun say next") fails Trouble {
    line: 2,
    problem: :ended_silently,
    screen: "$ say Denied\nDenied\n$",
  }

  expect Shell.keys == "say Denied\r".bytes
}

test "an answer isn't typed at the shell once the command has ended" {
  expect perform_script(
    "run say Sure?; sleep {each(0, 900)}\nwait Sure?\ntype delete it"
  ) fails Trouble { line: 3, problem: :ended_early, .. }
  expect not Shell.keys.ends_with("it\r")
}

type Tenths = Int where 0 <= it <= 30

// The pause takes 0.8s and the typing 0.9s, so the command may end before, during or after them.
test "the shell never runs an answer, however late its command's end is seen or its prompt comes" (
  work: Tenths,
  lag: Tenths,
  prompt_delay: Tenths,
  is_split: Bool,
) {
  sim.set_max_delay(0ms)
  command = "say Sure?; sleep {work * 100 + 50}"
  with Shell = FakeShell.new(if is_split { 1 } else { 4096 }) {
    Shell.prompt_delay = prompt_delay * 100ms
    Shell.lag = lag * 100ms
    text = "typing 60..120\nrun {command}\nwait Sure?\ntype say oops!\nrun say next"
    if work + lag < 17 {
      expect perform_script(text) fails Trouble { line: 4, problem: :ended_early, .. }
      expect Shell.commands == [command]
    } else {
      _ = perform_script(text)
      expect Shell.commands == [command, "say next"]
    }
  }
}

type Brief = Int where 0 <= it < 50

// The fake loses a key that comes before its `key` step, and then the command never ends.
test "whatever the shortest pause, each key reaches a command that's ready for it within 50 ms" (
  shortest: Brief,
  start_delay: Tenths,
  answers: [(Brief, Bool)],
) {
  sim.set_max_delay(0ms)
  var text = "reading 0.{shortest.zero_pad(3)}..8\nrun demo", steps = List<Text>()
  for (busy, is_line) in answers.first_items(6) {
    text.add(if is_line { "\ntype y" } else { "\npress ctrl+d" })
    steps.extend(["sleep {busy}", "key"])
    if is_line { steps.push("key") }
  }

  steps.push("say Got them all")
  with Shell = FakeShell.new(4096, steps) {
    Shell.start_delay = start_delay * 100ms
    _ = perform_script("{text}\nwait Got them all")
  }
}

test "the shell's prompt isn't a result of the command before it" {
  expect perform_script("run say Price:\nwait {each("$", "Price: $")}") fails Trouble {
    problem: :ended_silently,
    ..,
  }
}

test "a wait that's too long fails" {
  expect perform_script("timeout 2\nrun sleep 2001; say Done\nwait Done") fails Trouble {
    line: 3,
    problem: :no_result,
    ..,
  }
}

test "a command that never ends fails" {
  expect perform_script("run ask\nrun say next") fails Trouble { line: 1, problem: :no_prompt, .. }
}

test "a shell that exits fails" {
  expect perform_script("run exit") fails Trouble { line: 1, problem: :shell_gone, .. }
}

test "an interruption stops the demo" {
  Shell.receive.answer_next(:canceled)
  expect perform_script("run say hi") fails Trouble { problem: :interrupted, .. }
  expect Shell.keys == []
}

// The steps have commas between them, and < stands for a backspace.
fn steps_of(demo: Str) -> List<Text> {
  demo.replace("<", "\u{8}").split_text(", ").map(step => copy step)
}

test "a half-finished overwrite isn't a result, however it's written or split" {
  read_size = each(1, 4096)
  (overwrite, halfway) = each(
    ("<<20", "29"),
    ("\rPassed: 20", "29"),
    ("<<2^[1m0", "29"),
    ("^[9G2^[10G0", "29"),
    ("<<2, sleep 19, put 0", "29"),
    ("<0<<2", "10"),
    ("<<7^[J", "79"),
    ("< << <20", "1 "),
  )

  demo = "put Passed: 19 ok<<<, sleep 300, put {overwrite}, sleep 300, say "
  result = if overwrite.ends_with("J") { halfway } else { "{halfway} ok" }
  expect wait_for("wait Passed: {result}", steps_of(demo), read_size) is none
}

test "a result counts though the overwrite that brought it also showed it halfway" {
  demo = "put abexe, sleep 100, put ^[2G ^[3G ^[4G ^[6G, sleep 100"
  expect wait_for("wait a e", steps_of(demo), each(1, 4096)) == 100
}

// For each column, whether it has an a or a b, and whether that's then erased.
type Letters = List<(Bool, Bool)> where 1 <= it.size <= 12

test "what's left when letters are erased one by one in one go is a result, whatever came between" (
  letters: Letters,
) {
  var row = "#", left = "#", erasures = ""
  for i, (is_a, is_erased) in letters {
    letter = if is_a { "a" } else { "b" }
    row.add(letter)
    left.add(if is_erased { " " } else { letter })
    if is_erased { erasures.add("^[{i + 2}G^[X") }
  }

  if row.contains(watcher.words_to_find(left)) { return }
  expect wait_for("wait {left}", steps_of("put {row}, sleep 100, put {erasures}, sleep 100")) == 100
}

test "text that's half rubbed out isn't a result" {
  expect wait_for(
    "wait a c",
    steps_of("put a bc, sleep 100, put <<  ^[m, sleep 100"),
    each(1, 4096),
  ) is none
}

test "a result that erasing brings is found, though the cursor then goes back" {
  back = each("<", "<<<<\r", "\r>", "\r|1|2|3|4|5|6")
  demo = "put - 3/3 not ready, sleep 100, put ^[7G^[4P{back}, sleep 100"
  expect wait_for("wait 3/3 ready", steps_of(demo), each(1, 4096)) == 100
}

test "a result that both halves of an overwrite show is found" {
  demo = each("put 0 ok|ok^[A\r, sleep 100, put 1^[K", "put |  ok, sleep 100, put ^[A^[39G1^[2b")

  expect wait_for("wait 1 ok", steps_of(demo), each(1, 4096)) == 100
}

test "a result counts if one of the copies that an overwrite made is left" {
  expect wait_for("wait aa", steps_of("put a a, sleep 100, put <<a^[K"), each(1, 4096)) == 100
}

test "an overwrite that stalls for longer than a frame shows its first half" {
  expect wait_for(
    "wait Passed: 29",
    steps_of("put Passed: 19, sleep 300, put <<2, sleep 21, put 0"),
  ) == 300
}

test "a finished change counts even if it's gone at once, as printed text does" {
  next = each("\r", "<<21", "<1", "\r^[K", "^[2J", "^[?1049h", "|1|2|3|4|5|6|7", "\rStopped now")
  expect wait_for(
    "wait Passed: 20",
    steps_of("put Passed: 19, sleep 300, put <<20{next}"),
    each(1, 4096),
  ) == 300
}

test "output that was read ahead of a result keeps its time" {
  demo = "put a=0 b=0, sleep 300, put \ra=0 b=0<<<<<1, sleep 7, put ^[7G1"
  expect wait_for("wait a=1\nwait b=1", steps_of(demo), each(1, 4096)) == 7
}

test "one overwrite can bring two results" {
  demo = "put a=0 b=0, sleep 300, put <<<<<1 b=1"
  expect wait_for("wait a=1\nwait b=1", steps_of(demo), each(1, 4096)) == 0
}

test "old text counts if it's printed afresh or comes back, but not if it stays or moves" {
  read_size = each(1, 4096)
  (output, wait) = each<(Str, Int?)>(
    ("\r3/3 ready", 100),
    ("\r3/3^[Cready", 100),
    ("\r2, sleep 100, put \r3", 200),
    ("|3/4 ready, sleep 100, put ^[3G3", 200),
    ("\r3", none),
    ("<y", none),
    ("<<^[Kdy", none),
    ("< << <dy", none),
    ("< <, sleep 100, put y", 200),
    ("|a|b|c|d|e|f", none),
    ("^[A^[M", none),
    ("^[H^M", none),
    ("^[5d^[Gx^[6d^[G3/3^[4d^[Gready", none),
  )

  demo = "put 3/3 ready, key, sleep 100, put {output}, sleep 100"
  expect wait_for("press x\nwait 3/3 ready", steps_of(demo), read_size) == wait
}

test "old text of two lines doesn't count when it scrolls down past the cursor" {
  demo = "put a|b|, key, sleep 100, put ^[T, sleep 100"
  expect wait_for("press x\nwait a b", steps_of(demo)) is none
}

test "a change in place keeps to the result's case and gaps" {
  (result, wait) = each<(Str, Int?)>(("a  1b", 100), ("A 1b", none), ("a1b", none), ("1 b", none))
  expect wait_for("wait {result}", steps_of("put a||0b, sleep 100, put \r1")) == wait
}

table Space | text: Str {
  plain     | " "
  no_break  | "\u{a0}"
  thin      | "\u{2009}"
  narrow    | "\u{202f}"
  wide      | "\u{3000}"
}

type Spaces = List<Space> where 1 <= it.size <= 3

test "any spaces make a gap, in the output or in the script, however the result is drawn" (
  printed: Spaces,
  awaited: Spaces,
  is_split: Bool,
) {
  gap = printed.map(space => copy space.text).join("")
  result = "3{awaited.map(space => copy space.text).join("")}ok"
  read_size: Size = if is_split { 1 } else { 4096 }
  for demo in [
    "sleep 100, put 3{gap}ok",
    "put 2{gap}ok, sleep 100, put \r3",
    "put 2{gap}ok, sleep 100, put \r3{gap}^[m",
    "put 3{gap}no, sleep 100, put <<ok",
  ] {
    expect wait_for("wait {result}", steps_of(demo), read_size) == 100
    expect wait_for("wait 3ok", steps_of(demo), read_size) is none
  }
}

// Puts each of these direction marks in before one of the text's characters, or at its end.
fn with_direction_marks(text: Str, picks: [(u8, u8)]) -> Text {
  marks = "\u{61c}\u{200e}\u{200f}\u{202a}\u{202b}\u{202c}\u{202d}\u{202e}\u{2066}\u{2067}\u{2068}\u{2069}".char_list()
  var chars = text.char_list()
  for (at, mark) in picks {
    chars.insert(Int(at) % (chars.size + 1), marks[Int(mark) % marks.size])
  }

  chars.map(char => "{char}").join("")
}

test "direction marks count for nothing, in the output or in the script, however it's drawn" (
  printed: [(u8, u8)],
  awaited: [(u8, u8)],
  is_split: Bool,
) {
  read_size: Size = if is_split { 1 } else { 4096 }
  for (old_text, output) in [
    ("", "3 é ✔"),
    ("3 é ✔", "\r3 é ✔"),
    ("2 é ✔", "\r3"),
    ("3 e x", "<<<é ✔"),
  ] {
    demo = "put {old_text}, key, sleep 100, put {with_direction_marks(output, printed)}, sleep 100"
    expect wait_for(
      "press x\nwait {with_direction_marks("3 é ✔", awaited)}",
      steps_of(demo),
      read_size,
    ) == 100
    expect wait_for(
      "press x\nwait {with_direction_marks("3é", awaited)}",
      steps_of(demo),
      read_size,
    ) is none
  }
}

test "text that only looks like a result isn't one" {
  (output, result) =
    each(("e\u{301}", "é"), ("✔\u{fe0f} a", "✔ a"), ("\u{430}", "a"), ("a\u{200e}b", "a b"))
  expect wait_for("wait {result}", steps_of("say {output}")) is none
}

test "output that only spells a result from different places doesn't print it afresh" {
  demo = "put ^[4Hb^[3H, sleep 100, put ba, sleep 100"
  expect wait_for("wait b b", steps_of(demo)) is none
}

test "a change is still found after a flood of plain lines" {
  (change, result) =
    each(("<1", "a1"), ("\rb", "b0"), ("^[Gb", "b0"), ("^[Ax", "z x a0"), ("^Mx", "z x a0"))
  expect wait_for("wait {result}", steps_of("put {"z|".repeat(50)}a0, sleep 100, put {change}"))
    == 100
}

test "a move in the output isn't a gap unless the screen has one" {
  expect wait_for("wait 3 passed", steps_of("put 3^[2Gpassed")) is none
}

test "a line that is inserted into wrapped text makes a gap" {
  expect wait_for("wait a b", steps_of("put ^[40Gab, sleep 100, put ^[L")) == 100
}

test "a change is found where the cursor's rows are counted from a margin" {
  expect wait_for("wait 3/3", steps_of("put ^[4;6r^[?6h0/3, sleep 100, put \r3"), each(1, 4096))
    == 100
}

test "an echo is no part of a result, though it's beside the output or comes back" {
  read_size = each(1, 4096)
  (lines, demo) = each(
    ("wait demo World", "say World"),
    ("press q\nwait demo", "put ^[?1049h, key, put ^[?1049l"),
    ("type Zoë\nwait Zoë World", "put Name? , ask, say World"),
    ("type Zoë\nwait Zoë!", "put Name? , ask, put ^[A^[10G!"),
    ("type Zoë\nwait Z", "put Name? , ask, put ^[A^[5G:"),
    ("type Zoë\nwait Zoë", "ask, put ^[?1049h, sleep 100, put ^[?1049l"),
  )

  expect wait_for(lines, steps_of(demo), read_size) is none
}

// It's what curses would send to erase the line and show this message.
test "a result that's drawn over a prompt may keep the answer" {
  expect wait_for(
    "type Zoë\nwait Name: Z",
    steps_of("put Name? , ask, put ^[A^[5G:"),
    each(1, 4096),
  ) == 0
}

test "what a program draws while a line is typed can become a part of a result" {
  demo = "sleep 900, put ^7^[4;1H0/3 ready^8, ask, sleep 100, put ^[4;1H3"
  expect wait_for("type yes please\nwait 3/3 ready", steps_of(demo), each(1, 4096)) == 100
}

test "a program that asks where the cursor is gets its answer in time to finish its burst" {
  sim.set_max_delay(0ms)
  recorded = perform_script(
    "run say A; sleep {each(0, 5)}; put ^[6n; key; sleep 5; say rest; sleep 99\nwait A"
  )

  expect results_of(recorded)[1].ends_with("rest\r\n")
}

test "a shell that exits just after a result doesn't take that result back" {
  expect perform_script("run say A; exit\nwait A") fails Trouble {
    line: 1,
    problem: :shell_gone,
    ..,
  }
}
