// What a script's author is promised, in terms of the script's own lines. It follows from what
// `spell_out` and `lay_out` claim, and says nothing of moves, spans or beats.
part proofs/promises

import ./moves { first_move }
import ./script { Line, Reading, Script }
import ./timecode { Micros }
import ./timeline { Footage, Scene }

// `fleeting` has the positions of the results that vanish unless they're held.
pub spec fn are_kept(scenes: [Scene], script: Script, fleeting: Set<Int>) -> Bool {
  end = first_move(script.lines, script.lines.size)
  scenes.size == end + 2
    and (every i, line in script.lines {
      are_kept_for(scenes, first_move(script.lines, i), line, i == 0, fleeting)
    })
    and is_reading_pause(scenes[end + 1], script.limits.reading)
    and is_on_cue(scenes[end + 1], script.end?.at)
}

// The line's scenes begin at `at`.
spec fn are_kept_for(
  scenes: [Scene],
  at: Int,
  line: Line,
  is_first: Bool,
  fleeting: Set<Int>,
) -> Bool {
  reading = line.limits.reading
  0 <= at <= scenes.size - moves.move_count(line) and match line.action {
    :run(text) => is_typed_within_limits(scenes, at + 2, text, line)
      and if is_first {
        length_of(scenes[at + 1]) >= reading.shortest
      } else {
        is_reading_pause(scenes[at + 1], reading)
      }
    :answer(text) =>
      is_reading_pause(scenes[at], reading) and is_typed_within_limits(scenes, at + 1, text, line)
    :press(_) => is_reading_pause(scenes[at], reading) and length_of(scenes[at + 1]) == 0
    :await(_, none) => length_of(scenes[at + 1]) == 0
    :await(_, cue) =>
      is_on_cue(scenes[at], cue) and is_fair_hold(scenes[at + 1], reading, fleeting.has(at))
  }
}

spec fn length_of(scene: Scene) -> Int { scene.end - scene.start }

spec fn is_on_cue(scene: Scene, cue: Micros?) -> Bool { cue is none or cue == scene.end }

spec fn is_reading_pause(scene: Scene, reading: Reading) -> Bool {
  reading.shortest <= length_of(scene) <= reading.longest
}

spec fn is_fair_hold(scene: Scene, reading: Reading, would_vanish: Bool) -> Bool {
  if would_vanish {
    is_reading_pause(scene, reading) and length_of(scene) >= min(20_000, reading.longest)
  } else {
    length_of(scene) <= reading.longest
  }
}

// A key is pressed as its scene ends, and the first as the pause before it does. The speed is
// timed from that key to Enter, with five keys to a word.
spec fn is_typed_within_limits(scenes: [Scene], first_key: Int, text: Str, line: Line) -> Bool {
  keys = utf8_chars(text).size
  first = scenes.get(first_key) else return false
  enter = scenes.get(first_key + keys) else return false
  time = enter.end - first.end
  length_of(first) == 0
    and time * line.limits.typing.slowest * 5
      <= keys * 60_000_000
      <= time * line.limits.typing.fastest * 5
}

pub proof fn every_timeline_keeps_them(scenes: [Scene], script: Script, footage: Footage) {
  require moves.spells(footage.demo, script) and timeline.is_timeline(scenes, footage)

  claim are_kept(scenes, script, footage.fleeting)

  prove every i, line in script.lines {
    are_kept_for(scenes, first_move(script.lines, i), line, i == 0, footage.fleeting)
  } by {
    line_keeps_them(
      scenes,
      footage,
      first_move(script.lines, i),
      first_move(script.lines, i + 1),
      line,
      i == 0,
    )
  }
}
