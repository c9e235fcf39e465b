const sample = Take {
  columns: 80,
  rows: 25,
  events: [
    Event { at: 50, kind: :output, text: "\u{1b}[1m\"é\"" },
    Event { at: 62_500_000, kind: :marker, text: "Done" },
  ],
}

expect encode(sample).lines() == [
  `{"version":2,"width":80,"height":25}`,
  `[0.000050,"o","\u001b[1m\"é\""]`,
  `[62.500000,"m","Done"]`,
]
