// A take's file format, asciicast version 2, which asciinema and its tools can play and convert.
import json { Json }
import extra/tui
import ./timecode { second }

pub table Kind | code: Str {
  output       | "o"
  marker       | "m"
}

// `at` is in microseconds.
pub data Event { at: Int, kind: Kind, text: Text }

// The last row is only for marks, unless the take `is_exact_size`.
pub data Take { columns: Int, rows: Int, is_exact_size: Bool = false, events: List<Event> }

pub fn encode(recording: Take) -> Text {
  var text = "\{\"version\":2,\"width\":{recording.columns},\"height\":{recording.rows}"
  if recording.is_exact_size { text.add(`,"exact_size":true`) }
  text.add("}\n")
  for event in recording.events {
    time = "{event.at / second}.{(event.at % second).zero_pad(6)}"
    text.add("[{time},\"{event.kind.code}\",{json.quote(event.text)}]\n")
  }

  text
}

data Header is Json { version: Int, width: Int, height: Int, exact_size: Bool = false }

pub data NotATake { line: Int }

// Reads a take that this program made. Other recordings may do more to a terminal than draw on it,
// and those are refused.
pub fn decode(text: Str) -> Take fails NotATake {
  lines = text.lines()
  header = json.try_decode<Header>(lines.first() else "") else fail NotATake { line: 1 }
  if header.version != 2 or header.width < 1 or header.height < 1 { fail NotATake { line: 1 } }

  var events = List<Event>()
  for i in 1..lines.size {
    event = decode_event(lines[i]) else fail NotATake { line: i + 1 }
    if event.at < (events.last()?.at else 0) { fail NotATake { line: i + 1 } }
    events.push(event)
  }

  Take { columns: header.width, rows: header.height, is_exact_size: header.exact_size, events }
}

fn decode_event(line: Str) -> Event? {
  (seconds, code, text) = try json.try_decode<(F64, Text, Text)>(line)
  kind = try Kind.all.first_where(each => each.code == code)
  if kind is :output and not tui.is_drawing_only(text) { return none }
  Event { at: try (seconds * F64(second)).round().to_int(0, 1 << 53), kind, text }
}
