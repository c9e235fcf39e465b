import ./demos { moves_of }
import ./fake_shell { run_of }
import ./run { Clip, Piece }

// What a program does to a dashboard, where the results A and B each have a row.
table Step | output: Str {
  wipe_a   | "^[2H^[K"
  draw_a   | "^[2HA"
  wipe_b   | "^[3H^[K"
  draw_b   | "^[3HB"
  wipe_all | "^[2J"
  draw_all | "^[2HA^[3HB"
  tick     | "^[4H."
  awaited  | "^[5HZ"  // Another result, which the script waits for.
}

// A step comes `lull` ms after the one before.
type Lull = Int where 0 <= it <= 12
type Steps = List<(Lull, Step)> where it.size <= 24

// Goes through the run a millisecond at a time. Both results are drawn as the steps end.
fn longest_absence(steps: Steps, wipe: Step, draw: Step) -> Int {
  var is_shown = true, absence = 0, longest = 0
  for (lull, step) in steps {
    for _ in 0..lull {
      absence = if is_shown { 0 } else { absence + 1 }
      longest = max(longest, absence)
    }

    if step == wipe or step is :wipe_all { is_shown = false }
    if step == draw or step is :draw_all { is_shown = true }
  }

  longest
}

fn expect_fleeting_as_modeled(
  steps: Steps,
  start: Lull,
  has_old_copies: Bool = false,
  is_full_screen: Bool = false,
  is_in_pause: Bool = false,
) {
  var demo: List<Text> = ["put {if is_full_screen { "^[?1049h" } else { "" }}^[H^[2J"]
  if has_old_copies { demo.push("put A B") }
  demo.extend(["key", "put ^[2HA", "sleep 50", "put ^[3HB", "sleep {50 + start}"])
  var text = "size 40x6\nreading 1..1\nrun demo\npress x\ncue 10 A\ncue 20 B\n"
  for (lull, step) in steps {
    demo.extend(["sleep {lull}", "put {step.output}"])
    if step is :awaited and not is_in_pause { text.add("wait Z\n") }
  }

  demo.extend(["put {Step.draw_all.output}", "sleep 50", "put ^[6HEnd"])
  if not is_in_pause { text.add("wait End\n") }

  // By this key the results have been read, so they may go.
  text.add("press x")
  demo.extend(["key", "put ^[2J", "sleep 100"])

  recorded = run_of(text, demo)
  fleeting = fleeting_results(moves_of(text), recorded)
  for (result, wipe, draw) in [("A", Step.wipe_a, Step.draw_a), ("B", Step.wipe_b, Step.draw_b)] {
    position = recorded.clips.find_where(clip => clip.act == :result(result)) else panic("no clip")
    expect fleeting.has(position) == (longest_absence(steps, wipe, draw) > 20)
  }
}

test "a result is fleeting just if it's ever gone for over 20 ms, until the next pause is over" (
  steps: Steps,
  start: Lull,
  has_old_copies: Bool,
  is_full_screen: Bool,
  is_in_pause: Bool,
) {
  expect_fleeting_as_modeled(steps, start, has_old_copies, is_full_screen, is_in_pause)
}

test "two results are fleeting, though the second leaves just as the first has been gone too long" {
  steps: Steps = [
    (9, :wipe_b),
    (8, :tick),
    (9, :awaited),
    (4, :wipe_all),
    (1, :draw_b),
    (8, :draw_b),
    (12, :draw_all),
  ]

  expect_fleeting_as_modeled(steps, start: each(0..10))
}

// The result is gone from `left` to `back`, amid output that comes every 100 microseconds.
test "an absence in a flood is timed to the microsecond" {
  left = 100_000 + each(0, 1, 4_321, 9_999)
  (absence, is_fleeting) = each((20_000, false), (20_001, true))
  var pieces = List.filled_by(2000, i => Piece { at: i * 100, bytes: copy "\u{1b}[2H.".bytes })
  pieces.push(Piece { at: left, bytes: copy "\u{1b}[H\u{1b}[K".bytes })
  pieces.push(Piece { at: left + absence, bytes: copy "\u{1b}[HA".bytes })
  pieces.sort_by(piece => piece.at)

  shown = Piece { at: 0, bytes: copy "A".bytes }
  clips: List<Clip> = [
    Clip { act: :result("A"), delay: 0, length: 0, pieces: [shown] },
    Clip { act: :pause, delay: 0, length: 200_000, pieces },
  ]

  demo = [Move { line: 1, act: :result("A"), cue: 0 }, Move { line: 1, act: :pause }]
  expect fleeting_results(demo, Run { columns: 40, rows: 2, clips }).has(0) == is_fleeting
}

test "a screen's kind is known, even where the output stops in the middle of something" {
  var pane = tui.Pane.new(40, 2, 0)
  _ = pane.push("\u{1b}[?1049h")
  _ = pane.push(
    each("\u{1b}".bytes, "\u{1b}[1;".bytes, "\u{1b}]0;a".bytes, "\u{1b}Pa".bytes, "é".bytes[..1])
  )
  expect is_full_screen(pane)
}
