// Lays the real run out on the narration's timeline, as a scene for each move.
import ./moves { Act, Move }
import ./pacing { Beat, Miss }
import ./run { Clip, Run }
import ./screen
import ./shares
import ./timecode { Micros, Span }

// A shortened wait lasts at least this long, so that a viewer can notice its mark.
const shortest_marked_wait = 800_000

// Output is gathered into frames, of which a scene has 50 a second at most.
const frame_time = 20_000

// Output that's shown `at` this time in the take.
pub data Shot { at: Int, bytes: List<u8> }

pub data Scene {
  start: Int,
  end: Int,
  shots: List<Shot>,
  shortened_from: Micros?,  // The real length of a wait that was shortened.
}

pub type Timeline = scenes(List<Scene>) | missed(List<Miss>)

spec fn is_wait(act: Act) -> Bool { act is :prompt | :result(_) }

// The scene shows all of the clip's output and nothing else, in order, and within its own time.
spec fn is_faithful(scene: Scene, clip: Clip) -> Bool {
  scene.shots.size == clip.pieces.size and every i in 0..clip.pieces.size {
    scene.shots[i].bytes == clip.pieces[i].bytes
      and scene.start <= scene.shots[i].at <= scene.end
      and (i == 0 or scene.shots[i - 1].at <= scene.shots[i].at)
  }
}

// What came as a wait ended, as the last byte of a result does, is shown as its scene ends.
spec fn ends_together(scene: Scene, clip: Clip) -> Bool {
  every i in 0..min(clip.pieces.size, scene.shots.size) {
    if clip.pieces[i].at == clip.length { scene.shots[i].at == scene.end }
  }
}

spec fn is_shown_at_once(scene: Scene) -> Bool {
  every shot in scene.shots { shot.at == scene.start }
}

spec fn is_honest_wait(scene: Scene, clip: Clip) -> Bool {
  length = scene.end - scene.start
  if scene.shortened_from is some(real) {
    real == clip.length and 800_000 <= length < real
  } else {
    length == clip.length
  }
}

spec fn obeys(scene: Scene, move: Move, clip: Clip) -> Bool {
  length = scene.end - scene.start
  is_faithful(scene, clip)
    and if move.cue is some(cue) { scene.end == cue } else { true }
    and if is_wait(move.act) {
      is_honest_wait(scene, clip) and ends_together(scene, clip)
    } else if move.act is :hold {
      0 <= length <= move.span.longest and is_shown_at_once(scene)
    } else {
      move.span.shortest <= length <= move.span.longest
    }
}

pub fn lay_out(demo: [Move], recorded: Run) -> Timeline {
  require recorded.clips.size == demo.size

  claim if result is :scenes(scenes) {
    scenes.size == demo.size and every i in 0..demo.size {
      obeys(scenes[i], demo[i], recorded.clips[i])
        and scenes[i].start == if i == 0 { 0 } else { scenes[i - 1].end }
    }
  }

  fleeting = screen.fleeting_results(recorded)
  var beats = List<Beat>()
  for i, move in demo {
    invariant beats.size == i and every j in 0..i { suits(beats[j], demo[j], recorded.clips[j]) }

    beats.push(beat_for(move, recorded.clips[i], hold_at(demo, i, fleeting)))
  }

  schedule = match pacing.fit(beats) {
    :met(met) => met
    :missed(misses) => return :missed(misses)
  }

  times = schedule.times
  var scenes = List<Scene>()
  for i, move in demo {
    invariant scenes.size == i and every j in 0..i {
      obeys(scenes[j], demo[j], recorded.clips[j])
        and scenes[j].start == times[j]
        and scenes[j].end == times[j + 1]
    }

    scenes.push(scene_for(move, recorded.clips[i], times[i], times[i + 1]))
  }

  :scenes(scenes)
}

// Whether the take rests on a result before it goes on.
type Hold = not_allowed | if_needed | required

// A cued result that's about to vanish has to be held, or nobody could read it. One that's followed
// by another result may be, since the narrator can be slower than the program.
fn hold_at(demo: [Move], at: Size, fleeting: Set<Int>) -> Hold {
  if demo.get(at - 1)?.cue is none { return :not_allowed }
  if fleeting.has(at - 1) { return :required }
  if demo.get(at + 1)?.act is some(:result(_)) { :if_needed } else { :not_allowed }
}

spec fn suits(beat: Beat, move: Move, clip: Clip) -> Bool {
  beat.cue == move.cue
    and if is_wait(move.act) {
      beat.span.shortest == min(clip.length, 800_000) and beat.span.longest == clip.length
    } else if move.act is :hold {
      beat.span.longest <= move.span.longest
    } else {
      beat.span == move.span
    }
}

fn beat_for(move: Move, clip: Clip, hold: Hold) -> Beat {
  claim suits(result, move, clip)

  match move.act {
    :prompt | :result(_) => {
      shortest = min(clip.length, shortest_marked_wait)
      Beat {
        kind: :wait,
        span: Span { shortest, natural: clip.length, longest: clip.length },
        cue: move.cue,
      }
    }
    :hold => {
      span = match hold {
        :not_allowed => moves.instant
        :if_needed => Span { shortest: 0, natural: 0, longest: move.span.longest }
        :required => Span {
          ..move.span,
          // Without a frame to itself, the result wouldn't be seen at all.
          shortest: max(move.span.shortest, min(frame_time, move.span.natural)),
        }
      }

      Beat { kind: :hold, span, cue: move.cue }
    }
    :pause | :shell_key(_) | :shell_enter | :key(_) | :enter(_) => Beat {
      kind: :performer,
      span: move.span,
      cue: move.cue,
    }
  }
}

// Stretches or squeezes the clip evenly. A hold's output is all shown first, and then it's still.
fn scene_for(move: Move, clip: Clip, start: Int, end: Int) -> Scene {
  require start <= end

  claim result.start == start and result.end == end and is_faithful(result, clip)
  claim if move.act is :hold {
    is_shown_at_once(result)
  } else if clip.length > 0 or start == end {
    ends_together(result, clip)
  } else {
    true
  }

  claim result.shortened_from
    == if is_wait(move.act) and end - start < clip.length { clip.length } else { none }

  length = if move.act is :hold { 0 } else { end - start }
  var shots = List<Shot>(), offset = 0
  for i, piece in clip.pieces {
    invariant shots.size == i
      and 0 <= offset <= length
      and (i == 0 or shots[i - 1].at == start + offset)

    // Later output stays out of the scene's first frame, which may be a cue's.
    scaled = max(shares.portion(length, piece.at, clip.length), min(piece.at, 1))
    offset = min(scaled.round_up(frame_time), length)
    shots.push(Shot { at: start + offset, bytes: piece.bytes })
  }

  is_shortened = move.act is :prompt | :result(_) and length < clip.length
  Scene { start, end, shots, shortened_from: if is_shortened { clip.length } else { none } }
}
