// What `place` and `write_in` claim: the moment that each cue means, and which cues have none.
part of placing

spec fn is_said_at(keys: [Text], words: [Word], at: Int) -> Bool {
  0 <= at < words.size
    and at + keys.size <= words.size
    and every i in 0..keys.size { words[at + i].key == keys[i] }
}

// Each place before `end` where the phrase begins, even if they overlap.
spec fn places_before(keys: [Text], words: [Word], end: Int) -> [Int] {
  claim every at in result { at < end and is_said_at(keys, words, at) }
  claim every at in 0..end {
    if is_said_at(keys, words, at) { result.has(at) }
  }

  if end <= 0 { return [] }
  earlier = places_before(keys, words, end - 1)
  if is_said_at(keys, words, end - 1) { earlier + [end - 1] } else { earlier }
}

spec fn place_meant(keys: [Text], nth: Nth?, words: [Word]) -> Int? {
  places = places_before(keys, words, words.size)
  if nth is some(n) { places.get(n - 1) } else if places.size == 1 { places[0] } else { none }
}

// This is none for a cue with one of the faults that don't depend on the others.
spec fn moment_of(time: Time, narration: Narration) -> Int? {
  moment: Int = match time {
    :plain(at) => at
    :narration(shift) => narration.end + shift
    :phrase(keys, nth, shift) =>
      (try narration.words.get(try place_meant(keys, nth, narration.words))).start + shift
  }

  if 0 <= moment <= 100 * 3600 * 1_000_000 { moment } else { none }
}

// The moment of the last of these cues that has one.
spec fn last_moment(cues: [Cue], narration: Narration) -> Int? {
  last = try cues.last()
  moment_of(last.time, narration) else last_moment(cues[..cues.size - 1], narration)
}

spec fn can_follow(above: [Cue], cue: Cue, narration: Narration) -> Bool {
  moment = moment_of(cue.time, narration) else return false
  if last_moment(above, narration) is some(last) { moment > last } else { true }
}

// The cues that can't be placed, in the script's order.
spec fn unplaceable(cues: [Cue], narration: Narration) -> [Cue] {
  last = cues.last() else return []
  above = cues[..cues.size - 1]
  earlier = unplaceable(above, narration)
  if can_follow(above, last, narration) { earlier } else { earlier + [last] }
}

// The harm that's ruled out: a phrase that's timed by other words, or by one of several places that
// nobody picked, or by an estimate that isn't marked as one.
spec fn is_on_its_words(placed: Placed, words: [Word]) -> Bool {
  :phrase(keys, nth, shift) = placed.cue.time else return not placed.is_estimate
  any at in 0..words.size {
    is_said_at(keys, words, at)
      and placed.at == words[at].start + shift
      and placed.is_estimate == words[at].is_estimate
      and (nth is not none or every other in 0..words.size {
        if is_said_at(keys, words, other) { other == at }
      })
  }
}

// Whether this is the time of a cue on that line, or is none and there's no such cue.
spec fn is_time_for(time: Micros?, line: Int, cues: [Placed]) -> Bool {
  if time is some(at) {
    any placed in cues { placed.cue.line == line and placed.at == at }
  } else {
    every placed in cues { placed.cue.line != line }
  }
}

spec fn is_written_in(line: Line, before: Line, cues: [Placed]) -> Bool {
  :await(text, _) = before.action else return line == before
  line.number == before.number
    and line.limits == before.limits
    and line.action is :await(same, time)
    and same == text
    and is_time_for(time, line.number, cues)
}
