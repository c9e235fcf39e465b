import extra/tui
import ./fake_shell { run_of }
import ./paints { Few, Followers }
import ./takes { filmed_demo, first_showing, pane_at, take_of, view, without_old_copies }

test "the take holds on the whole of a dashboard that's drawn in one go" {
  demo = ["Building", "Testing"].flat_map(state => [
    "say ^[H^[2J+---+|State: {state}|web {state}|+---+",
    "sleep 300",
  ])

  recording = filmed_demo("cue 4 State: Building\ncue 8 State: Testing", demo)
  for time in [4_000_000, 7_000_000] {
    expect view(recording, time).0 == "+---+\nState: Building\nweb Building\n+---+"
  }

  expect view(recording, 8_000_000).0 == "+---+\nState: Testing\nweb Testing\n+---+"
}

table Ending | line: Str {
  result     | "cue 14 Z"
  key        | "press x"
  prompt     | ""
}

test "a cue shows all that comes within 20 ms, unless that hides its result or brings the next" (
  followers: Followers,
  ending: Ending,
  has_old_copy: Bool,
  is_hurried: Bool,
  is_split: Bool,
) {
  opening = "\u{1b}[H\u{1b}[2J{if has_old_copy { "\u{1b}[4mQR\u{1b}[m" } else { "" }}\r\n\r\n"
  var demo: List<Text> = ["put {opening}", "key", "sleep 100", "say QR"]
  var pane = tui.Pane.new(40, 5, 0)
  _ = pane.push("{opening}QR")
  unfinished = pane.frame(0).text().trim_end()
  _ = pane.push("\r\n")

  var time = 0, brings_next = false
  for follower in followers {
    demo.extend(["sleep {follower.lull}", "put {follower.drawing.output()}"])
    time += follower.lull
    if time > 20 { continue }
    _ = pane.push(follower.drawing.output())
    if ending is :result and follower.drawing is :next_result { brings_next = true }
  }

  demo.extend(["sleep 1500", "say |Z"])
  reading = if is_hurried { "0..8" } else { "1..8" }
  text = "size 40x5\nrun demo\npress x\nreading {reading}\ncue 10 QR\n{ending.line}"
  recording = take_of(text, run_of(text, demo, if is_split { 1 } else { 4096 }))
    else panic("there's room for every cue")

  is_finished = not brings_next and without_old_copies(pane).contains("QR")
  expected = if is_finished { pane.frame(0).text().trim_end() } else { unfinished }
  expect not without_old_copies(pane_at(recording, 9_999_999)).contains("QR")
  if is_finished or ending is :result { expect view(recording, 10_000_000).0 == expected }
  if not is_finished {
    expect without_old_copies(pane_at(recording, 10_000_000)).contains("QR")
  }

  // The narrator is slower than the program here, so the take has to hold.
  if ending is :result {
    expect view(recording, 12_000_000).0 == expected
    expect first_showing(recording, "Z") == 14_000_000
  }
}

test "a result is on the screen at its cue, though the rest of its line scrolls it away" {
  recording = filmed_demo("cue 5 Ready", ["say Ready{" and so on".repeat(200)}"])
  expect first_showing(recording, "Ready") == 5_000_000
}

test "the take holds at the end of a result's line, though that line came in two writes" {
  demo: List<Text> = ["put web", "sleep 1", "say  is up|db is up"]
  expect view(filmed_demo("cue 4 web\ncue 8 db", demo), 6_000_000).0 == "$ demo\nweb is up"
}

// What keeps the rest of a burst from being shown at the cue.
table Obstacle | output: Str {
  wipe         | "\r^[K"
  next_line    | "|Z"
  same_line    | " Z"
}

type Lulls = List<Few> where it.size <= 4

test "a take that can't show all of a burst holds at the end of the line, however that's written" (
  lulls: Lulls,
  obstacle: Obstacle,
) {
  var demo: List<Text> = ["put QR"]
  for lull in lulls { demo.extend(["sleep {lull}", "put  ^[1mmore^[m"]) }
  demo.extend(["put {obstacle.output}", "sleep 300", "say |Z"])
  line = if obstacle is :same_line { "QR" } else { "QR{" more".repeat(lulls.size)}" }
  recording = filmed_demo("cue 4 QR\ncue 8 Z", demo)
  for time in [4_000_000, 7_000_000] { expect view(recording, time).0 == "$ demo\n{line}" }
  expect first_showing(recording, "Z") == 8_000_000
}

test "a result that's changed in place is told from an old copy, whichever the burst wipes" {
  (row, change) = each(("0/3 ready", "^[2H1"), ("1/3 not ready", "^[2;5H^[4P"))
  (wiped, expected) = each((1, "\n1/3 ready\nmore"), (2, "1/3 ready\n1/3 ready"))
  recording = filmed_demo("press x\ncue 5 1/3 ready", [
    "put ^[H^[2J|{row}^[H1/3 ready",
    "key",
    "put {change}^[3H",
    "put more^[{wiped}H^[2K^[4H",
    "sleep 300",
  ])

  expect view(recording, 5_000_000).0 == expected
}

test "a burst that only passes through the next result, in a half-finished overwrite, is shown" {
  recording = filmed_demo("cue 4 Again\ncue 8 Passed: 29", [
    "say ^[H^[2J|Passed: 19",
    "sleep 300",
    "put ^[HAgain|Passed: 20",
    "sleep 300",
    "put \rPassed: 29",
  ])

  expect view(recording, 4_000_000).0 == "Again\nPassed: 20"
}

test "a result is on the screen at its cue, though the next one's burst wipes it for a while" {
  demo: List<Text> = ["say A B", "sleep 5", "say ^[2JB", "sleep 300", "say A"]
  expect first_showing(filmed_demo("cue 4 A\nwait B", demo), "A") == 4_000_000
}

test "a prompt that lands on a result doesn't keep the rest of its burst back" {
  text = "run demo\ncue 4 Done"
  demo: List<Text> = ["put Done|more^[A\r^]{session.end_beacon}\u{7}", "sleep 10"]
  recording = take_of(text, run_of(text, demo)) else panic("a cue was missed")
  expect view(recording, 4_500_000).0 == "$ demo\nDone\nmore"
}
