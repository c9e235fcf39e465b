import ./demos { moves_of }
import ./fake_shell { run_of }
import ./paints { Few, Followers, Updates }
import ./run { Clip, Piece }
import ./takes { filmed, filmed_demo, first_showing, pane_at, take_of, view, without_old_copies }

// What a program does to a dashboard, where the results A and B each have a row.
table Step | output: Str {
  wipe_a   | "^[2H^[K"
  draw_a   | "^[2HA"
  wipe_b   | "^[3H^[K"
  draw_b   | "^[3HB"
  wipe_all | "^[2J"
  draw_all | "^[2HA^[3HB"
  tick     | "^[4H."
  awaited  | "^[5HZ"  // Another result, which the script waits for.
}

// A step comes `lull` ms after the one before.
type Lull = Int where 0 <= it <= 12
type Steps = List<(Lull, Step)> where it.size <= 24

// Goes through the run a millisecond at a time. Both results are drawn as the steps end.
fn longest_absence(steps: Steps, wipe: Step, draw: Step) -> Int {
  var is_shown = true, absence = 0, longest = 0
  for (lull, step) in steps {
    for _ in 0..lull {
      absence = if is_shown { 0 } else { absence + 1 }
      longest = max(longest, absence)
    }

    if step == wipe or step is :wipe_all { is_shown = false }
    if step == draw or step is :draw_all { is_shown = true }
  }

  longest
}

fn expect_fleeting_as_modeled(
  steps: Steps,
  start: Lull,
  has_old_copies: Bool = false,
  is_full_screen: Bool = false,
  is_in_pause: Bool = false,
) {
  var demo: List<Text> = ["put {if is_full_screen { "^[?1049h" } else { "" }}^[H^[2J"]
  if has_old_copies { demo.push("put A B") }
  demo.extend(["key", "put ^[2HA", "sleep 50", "put ^[3HB", "sleep {50 + start}"])
  var text = "size 40x6\nreading 1..1\nrun demo\npress x\ncue 10 A\ncue 20 B\n"
  for (lull, step) in steps {
    demo.extend(["sleep {lull}", "put {step.output}"])
    if step is :awaited and not is_in_pause { text.add("wait Z\n") }
  }

  demo.extend(["put {Step.draw_all.output}", "sleep 50", "put ^[6HEnd"])
  if not is_in_pause { text.add("wait End\n") }

  // By this key the results have been read, so they may go.
  text.add("press x")
  demo.extend(["key", "put ^[2J", "sleep 100"])

  recorded = run_of(text, demo)
  fleeting = fleeting_results(moves_of(text), recorded)
  for (result, wipe, draw) in [("A", Step.wipe_a, Step.draw_a), ("B", Step.wipe_b, Step.draw_b)] {
    position = recorded.clips.find_where(clip => clip.act == :result(result)) else panic("no clip")
    expect fleeting.has(position) == (longest_absence(steps, wipe, draw) > 20)
  }
}

test "a result is fleeting just if it's ever gone for over 20 ms, until the next pause is over" (
  steps: Steps,
  start: Lull,
  has_old_copies: Bool,
  is_full_screen: Bool,
  is_in_pause: Bool,
) {
  expect_fleeting_as_modeled(steps, start, has_old_copies, is_full_screen, is_in_pause)
}

test "two results are fleeting, though the second leaves just as the first has been gone too long" {
  steps: Steps = [
    (9, :wipe_b),
    (8, :tick),
    (9, :awaited),
    (4, :wipe_all),
    (1, :draw_b),
    (8, :draw_b),
    (12, :draw_all),
  ]

  expect_fleeting_as_modeled(steps, start: each(0..10))
}

// The result is gone from `left` to `back`, amid output that comes every 100 microseconds.
test "an absence in a flood is timed to the microsecond" {
  left = 100_000 + each(0, 1, 4_321, 9_999)
  (absence, is_fleeting) = each((20_000, false), (20_001, true))
  var pieces = List.filled_by(2000, i => Piece { at: i * 100, bytes: copy "\u{1b}[2H.".bytes })
  pieces.push(Piece { at: left, bytes: copy "\u{1b}[H\u{1b}[K".bytes })
  pieces.push(Piece { at: left + absence, bytes: copy "\u{1b}[HA".bytes })
  pieces.sort_by(piece => piece.at)

  shown = Piece { at: 0, bytes: copy "A".bytes }
  clips: List<Clip> = [
    Clip { act: :result("A"), delay: 0, length: 0, pieces: [shown] },
    Clip { act: :pause, delay: 0, length: 200_000, pieces },
  ]

  demo = [Move { line: 1, act: :result("A"), cue: 0 }, Move { line: 1, act: :pause }]
  expect fleeting_results(demo, Run { columns: 40, rows: 2, clips }).has(0) == is_fleeting
}

test "a screen's kind is known, even where the output stops in the middle of something" {
  var pane = tui.Pane.new(40, 2, 0)
  _ = pane.push("\u{1b}[?1049h")
  _ = pane.push(
    each("\u{1b}".bytes, "\u{1b}[1;".bytes, "\u{1b}]0;a".bytes, "\u{1b}Pa".bytes, "é".bytes[..1])
  )
  expect is_full_screen(pane)
}

test "a result that's wiped at once is on the screen at its cue, though it comes back later" {
  recording = filmed_demo("cue 5 Uploading 100%", [
    "put Uploading  50%",
    "sleep 300",
    "put \u{8}\u{8}\u{8}\u{8}100%\r^[K",
    "sleep 2000",
    "say Summary: Uploading 100%",
  ])

  expect first_showing(recording, "Uploading 100%") == 5_000_000
}

// An update after a result, which may come a moment later, and after more than a screenful of text.
data Sequel { update: paints.Update, is_later: Bool, is_long: Bool }
type Sequels = List<Sequel> where it.size <= 6

test "whatever follows a cued result, the frame at its cue shows it" (
  sequels: Sequels,
  has_old_copy: Bool,
  is_hurried: Bool,
) {
  old_copy = if has_old_copy { "^[4mR^[m" } else { "" }
  var demo: List<Text> = ["say {old_copy}", "key", "sleep 100", "put new R"]
  for sequel in sequels {
    if sequel.is_later { demo.push("sleep 1") }
    if sequel.is_long { demo.push("put {"x".repeat(250)}") }
    demo.push("put {sequel.update.output()}")
  }

  demo.extend(["sleep 500", "say |R"])

  // A hurried script needs no pauses, and ends as the command does, so it may have no take.
  real_end = "10.50{sequels.count(sequel => sequel.is_later)}"
  (reading, end) = if is_hurried { ("0..2", real_end) } else { ("0.5..2", "12") }
  text = "size 40x5\nrun demo\npress x\nreading {reading}\ncue 10 R\nend {end}"
  recording = take_of(text, run_of(text, demo)) else {
    expect is_hurried
    return
  }

  expect not without_old_copies(pane_at(recording, 9_999_999)).contains("R")
  expect without_old_copies(pane_at(recording, 10_000_000)).contains("R")
}

test "with no time for a hold, there's a take just if the frame at the cue has its result" (
  at_once: Updates,
  later: Updates,
  has_old_copy: Bool,
) {
  opening = "\u{1b}[H\u{1b}[2J{if has_old_copy { "\u{1b}[4mR\u{1b}[m" } else { "" }}\r\n"
  first = "new R{at_once.map(update => update.output()).join("")}"
  second = later.map(update => update.output()).join("")
  var pane = tui.Pane.new(40, 5, 0)
  _ = pane.push(opening + first)
  is_seen = without_old_copies(pane).contains("R")

  demo: List<Text> = ["put {opening}", "key", "put {first}", "sleep 100", "put {second}"]
  text = "size 40x5\nrun demo\npress x\nreading 0..0\ncue 10 R"
  recording = take_of(text, run_of(text, demo))
  expect (recording is not none) == is_seen
  if recording is some(made) {
    expect without_old_copies(pane_at(made, 10_000_000)).contains("R")
  }
}

test "a cued result that's wiped is held, though the typed command has its text too" {
  recording = filmed("run put ^[mweb; sleep 100; put ^[G^[K\ncue 10 web")
  expect view(recording, 11_500_000).0.ends_with("\nweb")
}

test "a cued result can be read for a pause, whatever follows it and whatever old copy is left" (
  updates: Updates,
  delay: u8,
  has_old_copy: Bool,
) {
  var demo: List<Text> = ["say {if has_old_copy { "^[4mR^[m" } else { "" }}", "key", "put new R"]
  demo.push("sleep {delay}")
  for update in updates { demo.push("put {update.output()}") }
  text = "size 40x5\nrun demo\npress x\nreading 1..1\ncue 10 R"
  recording = take_of(text, run_of(text, demo)) else panic("there's room for the cue")
  for time in [10_000_000, 10_500_000, 10_999_999] {
    expect without_old_copies(pane_at(recording, time)).contains("R")
  }
}

test "a cued result that's wiped a moment later is held, though it's printed again afterwards" {
  demo: List<Text> = ["put Ready", "sleep 5", "put \r^[K", "sleep 2000", "say Was Ready"]
  expect view(filmed_demo("cue 5 Ready", demo), 6_000_000).0 == "$ demo\nReady"
}

test "a cued result that's cleared for a while is held, though it comes back" {
  demo: List<Text> = [
    "say READY", "sleep 100", "put ^[H^[2J", "sleep 1500", "say READY", "sleep 300", "say Done",
  ]
  text = "typing 200..1000\nreading 1..8\nrun demo\ncue 4 READY\ncue"
  recorded = run_of("{text} 5.8 Done", demo)
  recording = take_of("{text} 5.8 Done", recorded) else panic("a cue was missed")
  expect first_showing(recording, "READY") == 4_000_000
  expect view(recording, 5_000_000).0 == "$ demo\nREADY"
  expect first_showing(recording, "Done") == 5_800_000
  expect take_of("{text} 5.799 Done", recorded) is none
}

test "a cued result that a later redraw puts back within 20 ms needs no hold" {
  gap = each(0, 20, 21)
  demo: List<Text> = [
    "say READY",
    "sleep 100",
    "put ^[H^[2J",
    "sleep {gap}",
    "say READY",
    "sleep 1800",
    "say Done",
  ]
  text = "typing 200..1000\nreading 1..8\nrun demo\ncue 4 READY\ncue 4.8 Done"
  expect (take_of(text, run_of(text, demo)) is none) == (gap > 20)
}

test "a full-screen program's result is held, though the screen that comes back has its text" {
  demo: List<Text> = ["put ^[?1049h^[HUp: demo", "sleep {each(0, 100)}", "put ^[?1049l"]
  expect view(filmed_demo("cue 5 demo", demo), 6_000_000).0 == "Up: demo"
}

test "a cued result that's wiped is held, though the next prompt has its text" {
  demo: List<Text> = ["put ^[H^[2JPrice: $", "sleep 100", "put \r^[K"]
  expect view(filmed_demo("cue 5 $", demo), 6_000_000).0 == "Price: $"
}

test "a result that stays needs no room for a hold, though an old copy scrolls away" {
  text = "size 40x4\nreading 1..8\nrun demo\ncue 3 demo\nend 4"
  expect take_of(text, run_of(text, ["say a|b|demo"])) is not none
}

test "a result that scrolls away is held, though the end of one line and the next would spell it" {
  recording = filmed_demo("cue 4 18", ["say {List.filled_by(100, i => "{i + 1}").join("|")}"])
  expect view(recording, 4_000_000).0.ends_with("\n17\n18")
}

table Gap | output: Str | reading: Str {
  joined  | ""          | ""
  space   | " "         | " "
  line    | "|"         | " "
}

type Gaps = List<Gap> where it.size == 3

fn spaced(gaps: Gaps, spell: fn(Gap) -> Text) -> Text {
  "Q{spell(gaps[0])}R{spell(gaps[1])}S{spell(gaps[2])}T"
}

test "a cued result can be read for a pause, whatever lookalike replaces it" (
  gaps: Gaps,
  later_gaps: Gaps,
  delay: u8,
) {
  result = spaced(gaps, gap => gap.reading)
  recording = filmed_demo("cue 5 {result}", [
    "put {spaced(gaps, gap => gap.output)}",
    "sleep {delay}",
    "say ^[2J{spaced(later_gaps, gap => gap.output)}",
  ])

  for time in [5_000_000, 6_000_000] {
    expect view(recording, time).0.words().list().join(" ").contains(result)
  }
}

// Whether the screen has a copy of the result that the command drew, which is in italics.
fn has_new_copy(pane: tui.Pane) -> Bool {
  pane.frame(0).runs().any(row => row.any(each => each.style.italic and each.text.contains("$")))
}

// The result is the prompt's own text, which the typed line above it has too. The command may draw
// more once its burst is long over.
test "a cued result is held just if it's gone for over 20 ms, or as its burst or command ends" (
  is_full_screen: Bool,
  lines_above: Few,
  followers: Followers,
  later: Followers,
) {
  result = "\u{1b}[3m$\u{1b}[m"
  opening = (if is_full_screen { "\u{1b}[?1049h" } else { "" }) + "\r\n".repeat(lines_above)
  var pane = tui.Pane.new(40, 5, 0), demo: List<Text> = ["put {opening}{result}"]
  _ = pane.push("$ demo\r\n{opening}{result}")

  var time = 0, outlasts_burst = true, absence = 0, longest_absence = 0
  for i, follower in followers + later {
    lull = follower.lull + if i == followers.size { 100 } else { 0 }
    output = follower.drawing.output().replace("QR", result)
    demo.extend(["sleep {lull}", "put {output}"])
    time += lull
    if lull > 0 {
      absence = if has_new_copy(pane) { 0 } else { absence + lull }
    }

    longest_absence = max(longest_absence, absence)
    _ = pane.push(output)
    if time <= 20 { outlasts_burst = has_new_copy(pane) }
  }

  demo.push("sleep 100")
  text = "size 40x5\nreading 1..1\nrun demo\ncue 10 $"
  recording = take_of(text, run_of(text, demo)) else panic("there's room for the cue")
  hold = if outlasts_burst and longest_absence <= 20 and has_new_copy(pane) { 0 } else { 1000 }
  expect recording.events.last()?.at == (10_000 + hold + time + 100 + 1000) * 1000
  expect has_new_copy(pane_at(recording, (10_000 + max(hold - 1, 0)) * 1000))
}
