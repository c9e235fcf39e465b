// Makes takes from runs on the fake shell, and watches them as a viewer would.
import extra/tui
import ./cast { Take }
import ./demos { moves_of }
import ./fake_shell { run_of }
import ./film { Layout }
import ./run { Run }
import ./timeline

pub fn take_of(text: Str, recorded: Run, layout: Layout = :mark_row) -> Take? {
  demo = moves_of(text)
  :scenes(scenes) = timeline.lay_out(demo, recorded) else return none
  film.shoot(demo, scenes, recorded.columns, recorded.rows, layout)
}

pub fn filmed(text: Str) -> Take { take_of(text, run_of(text)) else panic("a cue was missed") }

pub fn filmed_demo(lines: Str, demo: [Text]) -> Take {
  text = "typing 200..1000\nreading 0.1..8\nrun demo\n{lines}"
  take_of(text, run_of(text, demo, each(1, 4096))) else panic("a cue was missed")
}

pub fn pane_at(recording: Take, time: Int) -> tui.Pane {
  var pane = tui.Pane.new(tui.Dimension(recording.columns), tui.Dimension(recording.rows), 0)
  for event in recording.events {
    if event.at <= time and event.kind is :output { _ = pane.push(event.text) }
  }

  pane
}

// What a viewer sees at this time: the demo's screen, and the row below it.
pub fn view(recording: Take, time: Int) -> (Text, Text) {
  rows = pane_at(recording, time).frame(0).runs().map(row => row.map(each => each.text).join(""))
  (rows[..recording.rows - 1].join("\n").trim_end(), rows[recording.rows - 1].trim())
}

// The time of the first frame, from `since` on, that shows the text.
pub fn first_showing(recording: Take, text: Str, since: Int = 0) -> Int? {
  recording.events.first_where(
    event => event.at >= since and view(recording, event.at).0.contains(text)
  )?.at
}

// An old copy of a result is underlined, so that a test can tell it from the new one.
pub fn without_old_copies(pane: tui.Pane) -> Text {
  var text = ""
  for row in 0..pane.rows {
    for each in pane.row(pane.lines_scrolled + row) {
      text.add(if each.style.underline { "_" } else { each.text })
    }
  }

  text
}
