// Plays a take on standard output.
import io
import tasks
import ./cast { Take }

// Each frame is timed from the start, so that lateness doesn't add up against the narration.
pub fn play(recording: Take) {
  start = Clock.monotonic()
  for event in recording.events {
    if event.kind is not :output { continue }
    if tasks.sleep(max(start + event.at * 1us - Clock.monotonic(), 0s)) is not :woke { break }
    io.write_stdout(event.text)
  }

  // This leaves a visible cursor on the row for marks, which is cleared for the viewer's own
  // prompt.
  as_cleanup(() => io.write_stdout("\u{1b}[0m\u{1b}[{recording.rows};1H\u{1b}[K\u{1b}[?25h"))
}
