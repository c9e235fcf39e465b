import ./fake_shell { run_of }
import ./paints { Updates }
import ./takes { filmed, pane_at, take_of, view }

test "a result appears on its cue, and its wait is marked until then" {
  command = "say A; sleep 60000; say B done; sleep 100"
  recording = filmed("timeout 99\nrun {command}\ncue 10 A\ncue 13 B\nend 15")
  mark = ">> 60.0s wait shortened to 3.0s"
  expect view(recording, 9_999_999) == ("$ {command}", "")
  expect view(recording, 10_000_000) == ("$ {command}\nA", mark)
  expect view(recording, 12_999_999) == ("$ {command}\nA", mark)
  expect view(recording, 13_000_000) == ("$ {command}\nA\nB done", "")
  expect view(recording, 13_100_000) == ("$ {command}\nA\nB done\n$", "")
  expect recording.events.last()?.at == 15_000_000
  expect recording.events
      .filter(event => event.kind is :marker)
      .map(event => (event.at, event.text))
    == [(10_000_000, "A"), (13_000_000, "B")]
}

test "a program can't erase the mark" {
  sequence = each("^[2J", "^c", "^[?1049h", "^[99B^[2K", "^[r|||||")
  recording =
    filmed("size 40x4\nrun say A; sleep 9000; put {sequence}; sleep 9000; say B\ncue 20 B\n")
  start = recording.events.first_where(event => event.text.contains("shortened"))?.at
    else panic("no mark")
  for event in recording.events {
    expect view(recording, event.at).1.contains("shortened") == (start <= event.at < 20_000_000)
  }
}

// The claims take `picture` as it is, so this is what checks it.
test "a picture has the whole screen and its cursor, and below them the mark or nothing" (
  updates: Updates,
  mark: (Micros, Micros)?,
) {
  screen = paints.screen_after(updates, updates.size)
  frame = picture(screen, mark.map(((real, shown)) => Mark { real, shown }), :mark_row)
  expect frame.runs()[..5] == screen.frame(0).runs() and frame.cursor == screen.frame(0).cursor
  expect frame.rows == 6
  if mark is none {
    expect frame.runs()[5] == []
  } else {
    expect frame.runs()[5].any(each => {
      each.text.contains("wait shortened to") and each.style.color != each.style.background
    })
  }
}

expect Mark { real: 800_001, shown: 800_000 }.label() == " >> 0.9s wait shortened to 0.8s "

test "a take only draws, so it can't change or query a viewer's terminal" {
  recording = filmed("run put ^]104^\\^[?1000h^[c")
  expect recording.events.all(event => tui.is_drawing_only(event.text))
}

test "the typing and the pauses that a viewer sees stay within their limits" {
  text = "typing 40..120\nreading 1..3\nrun say A\ncue 5 A\nrun say 0123456789\ncue"
  recorded = run_of("{text} 9 9")

  // When a pause ends, and when Enter is pressed 14 keys later, from the tightest cue to the
  // loosest.
  (pause_end, cue) = each((6_000_000, "7.4"), (6_500_000, "8.6"), (8_000_000, "12.2"))
  recording = take_of("{text} {cue} 9", recorded) else panic("a cue was missed")
  expect view(recording, pause_end - 1).0 == "$ say A\nA\n$"
  expect view(recording, pause_end).0 == "$ say A\nA\n$ s"
  expect take_of("{text} {each("7.399", "12.201")} 9", recorded) is none
}

type Small = Int where 0 <= it <= 30

// One result, which takes `work` fifths of a second. Its cue has `gap` half seconds to spare.
data Step { is_new_command: Bool, work: Small, gap: Small, scrolls: Bool }
type Steps = List<Step> where 1 <= it.size <= 4

// Judges the take as a viewer would, from its frames alone.
test "whatever the script, a take meets its cues and shows only real screens, in order" (
  steps: Steps,
  seed: u8,
) {
  var text = "size 60x5\nseed {seed}\ntyping 100..1000\nreading 0.3..20\n", cues = List<Int>()
  var commands = List<(Text, Text)>()
  for i, step in steps {
    cues.push((cues.last() else 0) + 3_500_000 + step.gap * 500_000)
    if i == 0 or step.is_new_command { commands.push(("run put", "")) }
    edit command = commands[commands.size - 1]

    // The style in the middle keeps the typed command from looking like the result.
    command.0.add(
      "; sleep {step.work * 200}; say R^[m{i}{if step.scrolls { "|a|b|c|d|e" } else { "" }}"
    )
    command.1.add("cue {F64(cues[i]) / 1e6} R{i}\n")
  }

  for (command, results) in commands { text.add("{command}\n{results}") }
  recorded = run_of(text)
  recording = take_of(text, recorded) else panic("there's room for every cue")
  for i, cue in cues {
    expect not view(recording, cue - 1).0.contains("R{i}")
    expect view(recording, cue).0.contains("R{i}")
  }

  var real = tui.Pane.new(60, 5, 0), shown = tui.Pane.new(60, 6, 0), next = 0
  output = recorded.clips.flat_map(clip => clip.pieces.flat_map(piece => piece.bytes))
  for event in recording.events.filter(each => each.kind is :output) {
    _ = shown.push(event.text)
    while real.frame(0).runs() != shown.frame(0).runs()[..5] {
      expect next < output.size
      _ = real.push(output[next..next + 1])
      next += 1
    }
  }

  _ = real.push(output[next..])
  expect real.frame(0).runs() == shown.frame(0).runs()[..5]
}

fn filmed_exactly(text: Str, demo: [Text]) -> Take {
  take_of(text, run_of(text, demo), :exact_size) else panic("a cue was missed")
}

fn Take.rows_at(self, time: Int) -> List<Text> {
  pane_at(self, time).frame(0).runs().map(row => row.map(each => each.text).join("").trim_end())
}

test "in an exact-size take, a mark keeps clear of a result in the bottom corner" {
  status = "All systems go".pad_start(40)
  recording = filmed_exactly("size 40x3\nrun demo\ncue 4 All systems go\ncue 6 Done", [
    "put ^[2J^[HDashboard^[3H{status}",
    "sleep 9000",
    "put ^[1;11HDone",
    "sleep 100",
    "put ^[2H",
  ])

  mark = ">> 9.0s wait shortened to 2.0s".pad_start(39)
  expect recording.rows_at(each(4_000_000, 5_999_999)) == ["Dashboard", mark, status]
  expect recording.rows_at(6_000_000) == ["Dashboard Done", "", status]
}

test "in an exact-size take, a mark says as much as there's room for" {
  (room, wording) = each(
    (32, ">> 9.0s wait shortened to 2.0s"),
    (31, ">> wait shortened"),
    (19, ">> wait shortened"),
    (18, ">>"),
    (2, ">>"),
    (1, ""),
  )

  (top, bottom) = ("a".repeat(40), "B".pad_start(40 - room, '.'))
  demo: List<Text> = ["put ^[2J^[H{top}{bottom}", "sleep 9000", "put ^[HZ", "sleep 100"]
  recording = filmed_exactly("size 40x2\nrun demo\ncue 4 B\ncue 6 Z", demo)
  rows = recording.rows_at(5_000_000)
  expect rows[0] == top and rows[1].strip_prefix(bottom)?.trim() == wording
  expect has_mark(pane_at(recording, 5_000_000).frame(0))
  expect not has_mark(pane_at(recording, 6_000_000).frame(0))
}

fn has_mark(frame: tui.Frame) -> Bool {
  frame.runs().any(row => row.any(each => each.style == mark_style))
}

// The tall take is the model. The program stalls after each update, and some stalls are shortened.
test "an exact-size take shows all that the tall one does, and is marked at just the same times" (
  updates: Updates,
  is_crowded: Bool,
) {
  var demo: List<Text> = ["say Q", "sleep 100"]
  if is_crowded { demo.push("put {"x".repeat(200)}") }
  for update in updates { demo.extend(["sleep 2000", "put {update.output()}"]) }
  demo.extend(["sleep 2000", "put R", "sleep 100"])
  text = "size 40x5\nrun demo\ncue 4 Q\ncue 6 R"
  recorded = run_of(text, demo)
  tall = take_of(text, recorded) else panic("there's room for the cues")
  exact = take_of(text, recorded, :exact_size) else panic("there's room for the cues")
  expect (exact.columns, exact.rows) == (40, 5)
  expect exact.events.last()?.at == tall.events.last()?.at
  expect exact.events.filter(event => event.kind is :marker)
    == tall.events.filter(event => event.kind is :marker)

  for event in tall.events + exact.events {
    (model, frame) = (pane_at(tall, event.at).frame(0), pane_at(exact, event.at).frame(0))
    expect has_mark(frame) == has_mark(model) and frame.cursor == model.cursor
    if not has_mark(model) { expect frame.runs() == model.runs()[..5] }
    for row, runs in frame.runs() { expect without_mark(runs) == without_mark(model.runs()[row]) }
  }
}

// No update prints a mark's arrows.
fn without_mark(row: [tui.Run]) -> Text {
  parts = row.map(each => {
    if each.text.contains(">>") { " ".repeat(each.text.size) } else { each.text }
  })

  parts.join("").trim_end()
}
