import ./script

test "a saved run has the same keys when it's read back" (key: Char) {
  demo = script.parse("run aA +?é\ntype x{key}x\npress ctrl+c\npress K\npress f5") catch _ {
    return
  }

  spelled = moves.spell_out(demo.script)
  clips = spelled.map(move => Clip { act: move.act, delay: move.span.shortest, length: 0 })
  saved = json.encode(Run { columns: 80, rows: 24, clips })
  expect json.decode_saved<Run>(saved).first_difference(spelled) is none
}

test "a run whose output is out of order isn't read" {
  pieces = each(`{"at":6,"bytes":""}`, `{"at":2,"bytes":""},{"at":1,"bytes":""}`)
  clip = `{"act":"prompt","delay":0,"length":5,"pieces":[` + pieces + "]}"
  expect json.decode_saved<Run>(
    `{"columns":80,"rows":24,"clips":[` + clip + "]}"
  ) fails json.Error { .. }
}
