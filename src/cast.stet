// A take's file format, asciicast version 2, which asciinema and its tools can play and convert.
import json
import ./timecode { second }

pub table Kind | code: Str {
  output       | "o"
  marker       | "m"
}

// `at` is in microseconds.
pub data Event { at: Int, kind: Kind, text: Text }

pub data Take { columns: Int, rows: Int, events: List<Event> }

pub fn encode(recording: Take) -> Text {
  var text = "\{\"version\":2,\"width\":{recording.columns},\"height\":{recording.rows}}\n"
  for event in recording.events {
    time = "{event.at / second}.{(event.at % second).zero_pad(6)}"
    text.add("[{time},\"{event.kind.code}\",{json.quote(event.text)}]\n")
  }

  text
}
