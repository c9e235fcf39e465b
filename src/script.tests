import ./demos { timed_script }

test "each kind of line is read" {
  script = timed_script("""
    # A comment.
    size 100x30
    seed 7

    run ./deploy  --to "prod" # for the shell
    wait Continue?
    type yes
    cue 0:12.5 Deployed to production
    press ctrl+c
    end 20
    """)

  expect script.columns == 100 and script.rows == 30 and script.seed == 7
  expect script.lines.map(line => line.number) == [5, 6, 7, 8, 9]
  expect script.lines.map(line => line.action) == [
    :run(`./deploy  --to "prod" # for the shell`),
    :await("Continue?", none),
    :answer("yes"),
    :await("Deployed to production", 12_500_000),
    :press(tui.Keystroke { key: :char('c'), mods: :ctrl }),
  ]
  expect script.end == End { line: 10, at: 20_000_000 }
}

test "an answer keeps its indentation" {
  expect parse("run python3\ntype     return n * 2").script.lines[1].action
    == :answer("    return n * 2")
  expect parse("run a\n  type    ab  ").script.lines[1].action == :answer("   ab")
  expect_mistake("run a\ntype {each("\t", "  \t", "\t ")}b", 2, :control_char)
  expect_mistake("run a\ntype    ", 2, :no_text)
}

test "limits apply to the lines below them" {
  script = parse("run a\ntyping 60..90 wpm\nreading 1..2.5s\ntimeout 5:00\nrun b").script
  expect script.lines[0].limits == Limits {}
  expect script.lines[1].limits == Limits {
    typing: Typing { slowest: 60, fastest: 90 },
    reading: Reading { shortest: 1_000_000, longest: 2_500_000 },
    timeout: 300_000_000,
  }
}

test "a script that was saved on Windows is read" {
  expect parse("\u{feff}run a\r\nwait b\r\n") == parse("run a\nwait b")
}

fn expect_mistake(text: Str, line: Int, problem: Problem) {
  _ = parse(text) catch mistake {
    expect mistake == Mistake { line, problem }
    return
  }

  panic("the script was accepted")
}

test "a mistake is named with its line" {
  expect_mistake("run a\n\nrn b", 3, :unknown_word)
  expect_mistake("run", 1, :no_text)
  expect_mistake("run a\ncue 5", 2, :no_text)
  expect_mistake("run a\nwait \u{a0}", 2, :no_text)
  expect_mistake("run a\n{each("wait", "cue 5")} \u{2068} \u{200e}\u{2069}", 2, :no_text)
  expect_mistake("run a\tb", 1, :control_char)
  expect_mistake("run a\u{80}b", 1, :control_char)
  expect_mistake("run a\npress f30", 2, :bad_key)
  expect_mistake("run a\npress any", 2, :bad_key)
  expect_mistake("run a\npress cmd+k", 2, :bad_key)
  expect_mistake("run a\ncue soon Done", 2, :bad_time)
  expect_mistake("typing 90..60", 1, :bad_typing)
  expect_mistake("typing 0..60", 1, :bad_typing)
  expect_mistake("reading 2..1", 1, :bad_reading)
  expect_mistake("size 10x24", 1, :bad_size)
  expect_mistake("seed x", 1, :bad_seed)
  expect_mistake("run a\nseed 2", 2, :too_late)
  expect_mistake("wait a", 1, :nothing_to_run)
  expect_mistake("", 1, :nothing_to_run)
  expect_mistake("run a\nend 4\nrun b", 3, :after_end)
}

test "no text makes the reader panic" (kind: u8, rest: Text) {
  words = ["run", "press", "cue", "end", "typing", "reading", "timeout", "size", "seed"]
  _ = parse("{words[Int(kind) % words.size]} {rest}") catch _ { return }
}

type Milliseconds = Int where 0 <= it <= 4_000_000

// A line that someone might write. A cue is `later` than the one before it, by a millisecond more.
type Entry =
  | run
  | answer
  | press
  | wait
  | cue(later: Milliseconds)
  | typing(Typing)
  | reading(shortest: Milliseconds, extra: Milliseconds)
  | timeout(Milliseconds)
  | comment

fn seconds(milliseconds: Int) -> Text {
  "{milliseconds / 1000}.{(milliseconds % 1000).zero_pad(3)}"
}

type Entries = List<Entry> where it.size <= 40

// The claims begin at a Script, so this is what ties them to the text.
test "each line gets its own text and cue, and the limits that were last set above it" (
  entries: Entries,
  has_end: Bool,
) {
  var text = "run a\n", limits = Limits {}, time = 0
  var lines: List<Line> = [Line { number: 1, action: :run("a"), limits }]
  for i, entry in entries {
    number = i + 2
    words = "é {number}  # b"
    var action: Action? = none
    match entry {
      :run => {
        text.add("run {words}\n")
        action = :run(words)
      }
      :answer => {
        text.add("type {words}\n")
        action = :answer(words)
      }
      :press => {
        text.add("press q\n")
        action = :press(tui.Keystroke { key: :char('q') })
      }
      :wait => {
        text.add("  wait  {words} \n")
        action = :await(words, none)
      }
      :cue(later) => {
        time += later + 1
        text.add("cue {seconds(time)} {words}\n")
        action = :await(words, time * 1000)
      }
      :typing(typing) => {
        text.add("typing {typing.slowest}..{typing.fastest} wpm\n")
        limits.typing = typing
      }
      :reading(shortest, extra) => {
        text.add("reading {seconds(shortest)}..{seconds(shortest + extra)}s\n")
        limits.reading = Reading { shortest: shortest * 1000, longest: (shortest + extra) * 1000 }
      }
      :timeout(limit) => {
        text.add("timeout {seconds(limit)}\n")
        limits.timeout = limit * 1000
      }
      :comment => text.add("# cue 1 {words}\n")
    }

    if action is some(each) { lines.push(Line { number, action: each, limits }) }
  }

  if has_end { text.add("end {seconds(time + 1)}") }
  end = if has_end { End { line: entries.size + 2, at: (time + 1) * 1000 } } else { none }
  expect timed_script(text) == Script { lines, end, limits }
}

test "the defaults are those that README.md gives" {
  settings = "typing 45..130 wpm\nreading 0.8..8s\ntimeout 60s\nsize 80x24\nseed 1\n"
  expect parse("{settings}run a") == parse("\n\n\n\n\nrun a")
}

test "a time may be a phrase, or for the end, the narration's" {
  draft = parse("""
    run a
    cue "All  green!" 3 "passed"
    cue  "ship it"#2-0.5  #1 up
    cue 4 c
    cue "#1 - a+b"+1:00s d
    end narration+1
    """)

  expect draft.cues == [
    Cue { line: 2, time: :phrase(["all", "green"], none, 0), written: `"All  green!"` },
    Cue { line: 3, time: :phrase(["ship", "it"], 2, -500_000), written: `"ship it"#2-0.5` },
    Cue { line: 4, time: :plain(4_000_000), written: "4" },
    Cue { line: 5, time: :phrase(["1", "ab"], none, 60_000_000), written: `"#1 - a+b"+1:00s` },
    Cue { line: 6, time: :narration(1_000_000), written: "narration+1" },
  ]
  expect draft.script.lines[1..3].map(line => line.action)
    == [:await(`3 "passed"`, none), :await("#1 up", none)]
  expect parse("run a\nend \"a b\"#1").cues[0].time == :phrase(["a", "b"], 1, 0)
}

test "even a plain time is only among the cues, until it's written in" {
  script = parse("run a\ncue 4 b\nend 5").script
  expect script.lines[1].action == :await("b", none) and script.end == End { line: 3, at: none }
}

test "a mistake in a phrase is named with its line" {
  phrase = each(`"a`, `"a"b"`, `"a"x`, `"a"#`, `"a"#0`, `"a"#-1`, `"a"#1#2`, `"a"#1.5`)
  expect_mistake("run a\ncue {phrase} b", 2, :bad_phrase)
}

test "a phrase needs a word, and a shift needs a time" {
  expect_mistake("run a\ncue {each(`""`, `" – "`)} b", 2, :no_words)
  expect_mistake("run a\ncue \"a b\"", 2, :no_text)
  expect_mistake("run a\ncue narration b", 2, :only_for_end)
  expect_mistake("run a\nend narration\nrun b", 3, :after_end)
  time = each(`"a"+`, `"a"+-1`, `"a"+1#2`, `"a"+101:00:00`, "narration#1", "narration +1")
  expect_mistake("run a\nend {time}", 2, :bad_shift)
}

test "the order of cues is left for placing, with or without a phrase" {
  expect parse("run a\ncue 5 b\ncue 4 c\n {each(`cue "a" d`, "end narration", "end 4")}").cues.size
    == 3
}

test "no phrase makes the reader panic" (phrase: Text, suffix: Text) {
  _ = parse("run a\n{each("cue", "end")} \"{phrase}\"{suffix}") catch _ { return }
}
