// Gives each of a script's cues its moment in the narration, or finds why it has none.
part placement

import ./script { Cue, Keys, Line, Nth, Script, Time }
import ./speech { Narration, Word }
import ./timecode { Micros }

pub data Placed { cue: Cue, at: Micros, is_estimate: Bool }
pub data Unplaced { cue: Cue, fault: Fault }

pub type Fault =
  | not_said
  | said_too_seldom(count: Int)
  | said_often(starts: List<Int>)  // And the script doesn't pick one.
  | below_zero(by: Int)
  | too_late(at: Int)
  | too_early(at: Micros, above: Placed)

pub type Placing = placed(List<Placed>) | refused(List<Unplaced>)

pub fn place(cues: [Cue], narration: Narration) -> Placing {
  // A refusal has every cue that can't be placed, in order, and no other.
  claim (result is :placed(_)) == unplaceable(cues, narration).is_empty()
  claim if result is :refused(faults) {
    faults.map(each => each.cue) == unplaceable(cues, narration)
  }

  claim if result is :placed(all) {
    all.size == cues.size and every i in 0..all.size {
      all[i].cue == cues[i]
        and moment_of(cues[i].time, narration) == all[i].at
        and is_on_its_words(all[i], narration.words)
        and (i == 0 or all[i - 1].at < all[i].at)
    }
  }

  var timed = List<Placed>(), faults = List<Unplaced>()
  for done, cue in cues {
    invariant faults.map(each => each.cue) == unplaceable(cues[..done], narration)
    invariant last_moment(cues[..done], narration) == timed.last()?.at
    invariant if faults.is_empty() {
      timed.size == done and every i in 0..done {
        timed[i].cue == cues[i]
          and moment_of(cues[i].time, narration) == timed[i].at
          and is_on_its_words(timed[i], narration.words)
          and (i == 0 or timed[i - 1].at < timed[i].at)
      }
    }

    placed = locate(cue, narration) catch fault {
      faults.push(Unplaced { cue, fault })
      continue
    }

    // A cue that's too early is still the one that the next has to follow.
    if timed.last() is some(above) and placed.at <= above.at {
      faults.push(Unplaced { cue, fault: :too_early(placed.at, above) })
    }

    timed.push(placed)
  }

  if faults.is_empty() { :placed(timed) } else { :refused(faults) }
}

fn locate(cue: Cue, narration: Narration) -> Placed fails Fault {
  claim fails == (moment_of(cue.time, narration) is none)
  claim if succeeds {
    result.cue == cue
      and moment_of(cue.time, narration) == result.at
      and is_on_its_words(result, narration.words)
  }

  (time, is_estimate): (Int, Bool) = match cue.time {
    :plain(at) => (at, false)
    :narration(shift) => (narration.end + shift, false)
    :phrase(keys, nth, shift) => {
      word = narration.words[pick(keys, nth, narration.words)]
      (word.start + shift, word.is_estimate)
    }
  }

  if time < 0 { fail Fault.below_zero(-time) }
  at = Micros.of(time) else fail Fault.too_late(time)
  Placed { cue, at, is_estimate }
}

// The position of the first word of the phrase, in the place that's meant.
fn pick(keys: Keys, nth: Nth?, words: [Word]) -> Int fails Fault {
  found = search(keys, words)
  if found.is_empty() { fail Fault.not_said }
  if nth is some(n) {
    if n > found.size { fail Fault.said_too_seldom(found.size) }
    return found[n - 1]
  }

  if found.size > 1 { fail Fault.said_often(found.map(at => words[at].start)) }
  found[0]
}

fn search(keys: Keys, words: [Word]) -> List<Int> {
  claim result == places_before(keys, words, words.size)

  var found = List<Int>()
  for at in 0..words.size {
    if begins_with(words[at..], keys) { found.push(at) }
  }

  found
}

fn begins_with(words: [Word], keys: [Text]) -> Bool {
  claim result == (keys.size <= words.size and every i in 0..keys.size { words[i].key == keys[i] })

  if keys.size > words.size { return false }
  for i, key in keys {
    if words[i].key != key { return false }
  }

  true
}

// The script that its author would get by writing in these times.
pub fn write_in(take demo: Script, cues: [Placed]) -> Script {
  claim result == Script { ..old demo, lines: result.lines, end: result.end }
  claim result.lines.size == (old demo).lines.size
    and every i, line in result.lines { is_written_in(line, (old demo).lines[i], cues) }

  claim result.end?.line == (old demo).end?.line
  claim if result.end is some(end) { is_time_for(end.at, end.line, cues) }

  times = times_by_line(cues)
  for edit line in demo.lines {
    if line.action is :await(text, _) { line.action = :await(text, times.get(line.number)) }
  }

  if edit demo.end is some(end) { end.at = times.get(end.line) }
  demo
}

fn times_by_line(cues: [Placed]) -> Map<Int, Micros> {
  claim every line: Int { is_time_for(result.get(line), line, cues) }

  var times = Map<Int, Micros>()
  for placed in cues { times[placed.cue.line] = placed.at }

  times
}
