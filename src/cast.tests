const sample = Take {
  columns: 80,
  rows: 25,
  events: [
    Event { at: 50, kind: :output, text: "\u{1b}[1m\"é\"" },
    Event { at: 62_500_000, kind: :marker, text: "Done" },
  ],
}

expect encode(sample).lines() == [
  `{"version":2,"width":80,"height":25}`,
  `[0.000050,"o","\u001b[1m\"é\""]`,
  `[62.500000,"m","Done"]`,
]

expect decode(encode(sample)) == sample

const exact = Take { ..sample, rows: 24, is_exact_size: true }

expect encode(exact).lines()[0] == `{"version":2,"width":80,"height":24,"exact_size":true}`
expect decode(encode(exact)) == exact

test "a time reads back to the microsecond" (at: timecode.Micros) {
  recording = Take { ..sample, events: [Event { at, kind: :output, text: "" }] }
  expect decode(encode(recording)) == recording
}

test "every event reads back, in order, even if several share a moment" (steps: [(u8, Text)]) {
  var events = List<Event>(), at = 0
  for (gap, text) in steps {
    at += gap
    events.push(Event { at, kind: if tui.is_drawing_only(text) { :output } else { :marker }, text })
  }

  recording = Take { ..sample, events }
  expect decode(encode(recording)) == recording
}

test "a damaged take is refused, and so is one that does more than draw" {
  expect decode(each("", "run ls", `{"version":3,"width":80,"height":25}`)) fails NotATake {
    line: 1,
  }

  last = each(
    `[70,"o"`,
    `[70,"x",""]`,
    `[1,"o","a"]`,
    `[1e99,"o","a"]`,
    `[70,"o","\u001b]52;c;QQ==\u0007"]`,
  )
  expect decode(encode(sample) + last) fails NotATake { line: 4 }
}
