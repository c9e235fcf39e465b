const typing = Beat { kind: :performer, span: Span { shortest: 10, natural: 20, longest: 40 } }
const reading = Beat { kind: :performer, span: Span { shortest: 20, natural: 40, longest: 100 } }
const waiting = Beat { kind: :wait, span: Span { shortest: 10, natural: 200, longest: 200 } }
const holding = Beat { kind: :hold, span: Span { shortest: 0, natural: 0, longest: 100 } }

fn cued(beat: Beat, cue: Micros) -> Beat { Beat { ..beat, cue } }

fn lengths_of(beats: [Beat]) -> List<Int> {
  :met(schedule) = fit(beats) else panic("a cue was missed")
  List.filled_by(beats.size, i => schedule.times[i + 1] - schedule.times[i])
}

fn lengths_for(cue: Micros) -> List<Int> {
  lengths_of([holding, reading, typing, cued(waiting, cue)])
}

test "spare time goes to a natural pace, then to waits, then to lingering, and last to holds" {
  expect lengths_for(40) == [0, 20, 10, 10]
  expect lengths_for(55) == [0, 30, 15, 10]
  expect lengths_for(70) == [0, 40, 20, 10]
  expect lengths_for(160) == [0, 40, 20, 100]
  expect lengths_for(260) == [0, 40, 20, 200]
  expect lengths_for(300) == [0, 70, 30, 200]
  expect lengths_for(350) == [10, 100, 40, 200]
  expect lengths_for(440) == [100, 100, 40, 200]
}

test "what follows the last cue goes at its natural pace" {
  expect lengths_of([cued(typing, 12), holding, reading, waiting]) == [12, 0, 40, 200]
  expect lengths_of([]) == []
}

test "each cue that can't be met is named, and no other" {
  beats = [reading, cued(waiting, 29), cued(typing, 49), cued(typing, 90), reading]
  :missed(misses, draft) = fit(beats) else panic("the cues were met")
  expect misses == [
    Miss { from: 0, to: 2, room: 29, least: 30, most: 300 },
    Miss { from: 3, to: 4, room: 41, least: 10, most: 40 },
  ]
  expect draft == [0, 40, 240, 260, 280, 320]
}

test "cues that tie or go backward are missed" {
  expect fit([cued(typing, 20), cued(typing, each(20, 5))]) is :missed([_], _)
}
