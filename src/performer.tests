import sim
import ./demos { moves_of }
import ./fake_shell { FakeShell, perform_script }

with Shell = FakeShell.new()

fn output_of(clip: Clip) -> Text { clip.pieces.flat_map(piece => piece.bytes).utf8_lossy() }

// The output of each wait for a result, and of the hold that follows it.
fn results_of(recorded: Run) -> List<Text> {
  recorded.clips.filter(clip => clip.act is :result(_) | :hold).map(clip => {
    output_of(clip).replace("\u{1b}]{session.command_beacon}\u{7}", "")
  })
}

test "the keys are typed, and all the output is recorded in order, however it's split" {
  with Shell = FakeShell.new(each(1, 3, 4096)) {
    recorded =
      perform_script("run say Naïve?; ask; key; say Bye\nwait ve?\ntype Y\npress up\nrun say 2")
    expect Shell.keys == "say Naïve?; ask; key; say Bye\rY\r\u{1b}[Asay 2\r".bytes
    expect recorded.clips.flat_map(clip => clip.pieces.flat_map(piece => piece.bytes))
      == Shell.printed
  }
}

type Indent = Int where 0 <= it <= 9

test "a program gets all that follows `type ` as keys, at the line's speed, and no other spaces" (
  margins: (Indent, Indent),
  gaps: (Indent, Indent),
) {
  (before, after) = (" ".repeat(margins.0), " ".repeat(margins.1))
  answer = "{" ".repeat(gaps.0)}é{" ".repeat(gaps.1)}b"
  recorded = perform_script("typing 60..120\nrun {before}ask\n{before}type {answer}{after}")
  expect Shell.keys == "ask\r{answer}\r".bytes
  expect recorded.clips.filter(clip => clip.act is :key(_) | :enter(_)).sum(clip => clip.delay)
    == answer.char_count() * 100_000
}

test "a result's clip ends with its last byte, at the time that it arrived" {
  sim.set_max_delay(0ms)
  recorded = perform_script("run sleep 3000; say 3 passed in 1s|more; sleep 99\nwait passed")
  expect results_of(recorded) == ["\r\n3 passed", " in 1s\r\nmore\r\n"]
  clip = recorded.clips.first_where(each => each.act is :result(_)) else panic("no result")
  expect clip.length == 3_000_000 and clip.pieces.last()?.at == 3_000_000
}

test "results on one line are kept apart, and a repeated one is awaited again" {
  expect results_of(perform_script("run say ok, ok!; sleep 99\nwait ok\nwait ok"))
    == ["\r\nok", "", ", ok", "!\r\n"]
}

test "the performer types at the fastest speed, and pauses for the shortest time" {
  sim.set_max_delay(0ms)
  text = "typing 60..120\nreading 2..5\nrun say hi"
  planned = moves_of(text).map(move => move.span.shortest)
  expect planned.sum() == 2_000_000 + 600_000 + 2_000_000

  // A simulated sleep ends on a whole millisecond.
  expect perform_script(text).clips.map(clip => Int(clip.length))
    == planned.map(delay => delay.round_up(1000))
}

test "what's shown before a key isn't that key's result" {
  sim.set_max_delay(0ms)
  recorded = perform_script("run say A|B; key; sleep 500; say B\nwait A\npress n\nwait B")
  expect recorded.clips.last_where(clip => clip.act is :result(_))?.length == 500_000
}

test "a program that asks where the cursor is gets an answer" {
  _ = perform_script("run put ^[6n; key")
  expect Shell.keys.ends_with("\u{1b}[2;1R")
}

test "a result that isn't on the screen doesn't count" {
  expect perform_script("size 40x2\nrun say a|b|c\nwait a b c") fails Trouble {
    problem: :ended_silently,
    ..,
  }
}

test "a command that ends without its result fails at once, and shows the screen" {
  expect perform_script("run say Denied\nwait Deployed\nrun say next") fails Trouble {
    line: 2,
    problem: :ended_silently,
    screen: "$ say Denied\nDenied\n$",
  }

  expect Shell.keys == "say Denied\r".bytes
}

test "an answer isn't typed at the shell once the command has ended" {
  expect perform_script(
    "run say Sure?; sleep {each(0, 900)}\nwait Sure?\ntype delete it"
  ) fails Trouble { line: 3, problem: :ended_early, .. }
  expect not Shell.keys.ends_with("it\r")
}

type Tenths = Int where 0 <= it <= 30

// The pause takes 0.8s and the typing 0.9s, so the command may end before, during or after them.
test "the shell never runs an answer, however late its command's end is seen or its prompt comes" (
  work: Tenths,
  lag: Tenths,
  prompt_delay: Tenths,
  is_split: Bool,
) {
  sim.set_max_delay(0ms)
  command = "say Sure?; sleep {work * 100 + 50}"
  with Shell = FakeShell.new(if is_split { 1 } else { 4096 }) {
    Shell.prompt_delay = prompt_delay * 100ms
    Shell.lag = lag * 100ms
    text = "typing 60..120\nrun {command}\nwait Sure?\ntype say oops!\nrun say next"
    if work + lag < 17 {
      expect perform_script(text) fails Trouble { line: 4, problem: :ended_early, .. }
      expect Shell.commands == [command]
    } else {
      _ = perform_script(text)
      expect Shell.commands == [command, "say next"]
    }
  }
}

type Brief = Int where 0 <= it < 50

// The fake loses a key that comes before its `key` step, and then the command never ends.
test "whatever the shortest pause, each key reaches a command that's ready for it within 50 ms" (
  shortest: Brief,
  start_delay: Tenths,
  answers: [(Brief, Bool)],
) {
  sim.set_max_delay(0ms)
  var text = "reading 0.{shortest.zero_pad(3)}..8\nrun demo", steps = List<Text>()
  for (busy, is_line) in answers.first_items(6) {
    text.add(if is_line { "\ntype y" } else { "\npress ctrl+d" })
    steps.extend(["sleep {busy}", "key"])
    if is_line { steps.push("key") }
  }

  steps.push("say Got them all")
  with Shell = FakeShell.new(4096, steps) {
    Shell.start_delay = start_delay * 100ms
    _ = perform_script("{text}\nwait Got them all")
  }
}

test "the shell's prompt isn't a result of the command before it" {
  expect perform_script("run say Price:\nwait {each("$", "Price: $")}") fails Trouble {
    problem: :ended_silently,
    ..,
  }
}

test "a wait that's too long fails" {
  expect perform_script("timeout 2\nrun sleep 2001; say Done\nwait Done") fails Trouble {
    line: 3,
    problem: :no_result,
    ..,
  }
}

test "a command that never ends fails" {
  expect perform_script("run ask\nrun say next") fails Trouble { line: 1, problem: :no_prompt, .. }
}

test "a shell that exits fails" {
  expect perform_script("run exit") fails Trouble { line: 1, problem: :shell_gone, .. }
}

test "an interruption stops the demo" {
  Shell.receive.answer_next(:canceled)
  expect perform_script("run say hi") fails Trouble { problem: :interrupted, .. }
  expect Shell.keys == []
}

test "a program that asks where the cursor is gets its answer in time to finish its burst" {
  sim.set_max_delay(0ms)
  recorded = perform_script(
    "run say A; sleep {each(0, 5)}; put ^[6n; key; sleep 5; say rest; sleep 99\nwait A"
  )

  expect results_of(recorded)[1].ends_with("rest\r\n")
}

test "a shell that exits just after a result doesn't take that result back" {
  expect perform_script("run say A; exit\nwait A") fails Trouble {
    line: 1,
    problem: :shell_gone,
    ..,
  }
}
