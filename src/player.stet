// Plays a take on standard output.
import io
import tasks
import ./cast { Take }

// Each frame is timed from the start, so that lateness doesn't add up against the narration.
pub fn play(recording: Take) {
  start = Clock.monotonic()
  for event in recording.events {
    if event.kind is not :output { continue }
    if tasks.sleep(max(start + event.at * 1us - Clock.monotonic(), 0s)) is not :woke { break }
    io.write_stdout(event.text)
  }

  // This leaves a visible cursor, on a row that's cleared for the viewer's own prompt if there is
  // one.
  to_prompt = if row_for_prompt(recording) is some(row) { "\u{1b}[{row};1H\u{1b}[K" } else { "" }
  as_cleanup(() => io.write_stdout("\u{1b}[0m{to_prompt}\u{1b}[?25h"))
}

// A row, counted from 1, that has none of the demo's screen.
fn row_for_prompt(recording: Take) -> Int? {
  if not recording.is_exact_size { return recording.rows }
  :ok(_, rows) = Terminal.size(:output) else return none
  if rows > recording.rows { recording.rows + 1 } else { none }
}
