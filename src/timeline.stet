// Lays the real run out on the narration's timeline, as a scene for each move.
part timing, proofs/timeline

import extra/tui
import ./film
import ./moves { Act, Move }
import ./pacing { Beat, Miss }
import ./run { Clip, Run }
import ./shares
import ./timecode { Micros, Span }
import ./visibility

// A shortened wait lasts at least this long, so that a viewer can notice its mark.
const shortest_marked_wait = 800_000

// Output is gathered into frames, of which a scene has 50 a second at most.
const frame_time = 20_000

// Output that's shown `at` this time in the take.
pub data Shot { at: Int, bytes: List<u8> }

pub data Scene {
  start: Int,
  end: Int,
  shots: List<Shot>,
  shortened_from: Micros?,  // The real length of a wait that was shortened.
}

pub type Timeline =
  | scenes(List<Scene>)
  // `unseen` has the positions of cued results that would be in no frame.
  | refused(misses: List<Miss>, unseen: List<Size>)

pub fn lay_out(demo: [Move], recorded: Run) -> Timeline {
  require recorded.clips.size == demo.size
  spec footage = Footage {
    demo,
    clips: recorded.clips,
    fleeting: visibility.fleeting_results(demo, recorded),
  }

  spec blank = tui.Pane.new(recorded.columns, recorded.rows, 0)

  claim if result is :scenes(scenes) {
    is_timeline(scenes, footage) and are_the_unseen([], demo, scenes, blank)
  }

  // A refusal names every cue that's at fault in either way, and no other.
  claim if result is :refused(misses, unseen) {
    misses.size + unseen.size > 0 and are_the_faults(misses, footage) and any scenes: List<Scene> {
      (if misses.is_empty() { is_timeline(scenes, footage) } else { is_draft(scenes, footage) })
        and are_the_unseen(unseen, demo, scenes, blank)
    }
  }

  // A cue is never missed if any scenes at all would have done.
  claim if result is :refused(misses, _) {
    if misses.is_empty() {
      hides_a_result(footage, blank)
    } else {
      every scenes: List<Scene> { not is_timeline(scenes, footage) }
    }
  }

  beats = beats_for(demo, recorded.clips, visibility.fleeting_results(demo, recorded))
  (times, misses): (List<Int>, List<Miss>) = match pacing.fit(beats) {
    :met(schedule) => (schedule.times, [])
    :missed(found, draft) => {
      proof misses_are_the_faults(found, beats, footage)
      proof no_timeline_has_a_fault(footage, found[0].from, found[0].to)
      (draft, found)
    }
  }

  // Even if a cue is missed, there have to be scenes, to find the results that would be unseen.
  var scenes = List<Scene>()
  for i, move in demo {
    invariant scenes.size == i and every j in 0..i {
      obeys(scenes[j], footage, j) and scenes[j].start == times[j] and scenes[j].end == times[j + 1]
    }

    scenes.push(scene_for(move, recorded.clips[i], times[i], times[i + 1]))
  }

  unseen = unseen_results(demo, scenes, recorded)
  prove is_draft(scenes, footage)
  if misses.is_empty() {
    prove is_timeline(scenes, footage)
    if unseen.is_empty() { return :scenes(scenes) }
    prove is_unseen(demo, scenes, blank, unseen[0])
    proof a_timeline_has_no_fault(scenes, footage)
  }

  :refused(misses, unseen)
}

// Whether this move is a cued result whose longest pause is 0.
fn is_never_held(demo: [Move], at: Int) -> Bool {
  demo.get(at)?.cue is not none and demo.get(at + 1)?.span.longest == 0
}

// Without a hold, more output can land in the frame at a cue, and wipe its result.
fn unseen_results(demo: [Move], scenes: [Scene], recorded: Run) -> List<Size> {
  require scenes.size == demo.size
  spec blank = tui.Pane.new(recorded.columns, recorded.rows, 0)

  claim are_the_unseen(result, demo, scenes, blank)

  var pane = tui.Pane.new(recorded.columns, recorded.rows, 0), drawn: Size = 0
  var unseen = List<Size>()
  for at, move in demo {
    invariant drawn <= at and film.has_run(pane, blank, film.shots_of(scenes[..drawn]))
    invariant every i in unseen { is_unseen(demo, scenes, blank, i) }
    invariant every i in 0..at {
      if is_unseen(demo, scenes, blank, i) { unseen.has(i) }
    }

    :result(text) = move.act else continue
    if not is_never_held(demo, at) { continue }
    for i in drawn..at + 1 {
      invariant film.has_run(pane, blank, film.shots_of(scenes[..i]))

      for j, shot in scenes[i].shots {
        invariant film.has_run(pane, blank, film.shots_of(scenes[..i]) + scenes[i].shots[..j])

        _ = pane.push(shot.bytes)
      }
    }

    drawn = at + 1
    if not visibility.stays_through(pane, text, output_by(scenes[at].end, scenes[drawn..])) {
      unseen.push(at)
    }
  }

  unseen
}

fn output_by(time: Int, scenes: [Scene]) -> List<u8> {
  var output = List<u8>()
  for scene in scenes {
    for shot in scene.shots {
      if shot.at > time { return output }
      output.extend(shot.bytes)
    }
  }

  output
}

// Whether the take rests on a result before it goes on.
type Hold = not_allowed | if_needed | required

// A cued result that's about to vanish has to be held, or nobody could read it. One that's followed
// by another result may be, since the narrator can be slower than the program.
fn hold_at(demo: [Move], at: Size, fleeting: Set<Int>) -> Hold {
  if demo.get(at - 1)?.cue is none { return :not_allowed }
  if fleeting.has(at - 1) { return :required }
  if demo.get(at + 1)?.act is some(:result(_)) { :if_needed } else { :not_allowed }
}

fn beats_for(demo: [Move], clips: [Clip], fleeting: Set<Int>) -> List<Beat> {
  require clips.size == demo.size
  spec footage = Footage { demo, clips, fleeting }

  claim result.size == demo.size and suits(result, footage)

  var beats = List<Beat>()
  for i, move in demo {
    beats.push(beat_for(move, clips[i], hold_at(demo, i, fleeting)))
  }

  beats
}

fn beat_for(move: Move, clip: Clip, hold: Hold) -> Beat {
  match move.act {
    :prompt | :result(_) => {
      shortest = min(clip.length, shortest_marked_wait)
      Beat {
        kind: :wait,
        span: Span { shortest, natural: clip.length, longest: clip.length },
        cue: move.cue,
      }
    }
    :hold => {
      span = match hold {
        :not_allowed => moves.instant
        :if_needed => Span { shortest: 0, natural: 0, longest: move.span.longest }
        :required => {
          // Without a frame to itself, the result wouldn't be seen at all.
          shortest = max(move.span.shortest, min(frame_time, move.span.longest))
          Span { ..move.span, shortest, natural: max(move.span.natural, shortest) }
        }
      }

      Beat { kind: :hold, span, cue: move.cue }
    }
    :pause | :shell_key(_) | :shell_enter | :key(_) | :enter(_) => Beat {
      kind: :performer,
      span: move.span,
      cue: move.cue,
    }
  }
}

// Stretches or squeezes the clip evenly. A hold's output is all shown first, and then it's still.
fn scene_for(move: Move, clip: Clip, start: Int, end: Int) -> Scene {
  require start <= end

  claim result.start == start and result.end == end and is_faithful(result, clip)
  claim if move.act is :hold {
    is_shown_at_once(result)
  } else if clip.length > 0 or start == end {
    ends_together(result, clip)
  } else {
    true
  }

  claim result.shortened_from
    == if is_wait(move.act) and end - start < clip.length { clip.length } else { none }

  length = if move.act is :hold { 0 } else { end - start }
  var shots = List<Shot>(), offset = 0
  for i, piece in clip.pieces {
    invariant shots.size == i
      and 0 <= offset <= length
      and (i == 0 or shots[i - 1].at == start + offset)
    invariant i == 0 or offset == even_offset(clip.pieces[i - 1].at, clip.length, length)

    proof if i > 0 {
      offsets_keep_their_order(clip.pieces[i - 1].at, piece.at, clip.length, length)
    }

    offset = offset_of(piece.at, clip.length, length)
    shots.push(Shot { at: start + offset, bytes: piece.bytes })
  }

  is_shortened = move.act is :prompt | :result(_) and length < clip.length
  Scene { start, end, shots, shortened_from: if is_shortened { clip.length } else { none } }
}

// How far into a scene of this length to show what came `at` this time in its clip.
fn offset_of(at: Micros, real_length: Micros, length: Int) -> Int {
  require at <= real_length and length >= 0

  claim 0 <= result <= length and result == even_offset(at, real_length, length)
  claim if at == real_length and at > 0 { result == length }

  // Later output stays out of the scene's first frame, which may be a cue's.
  claim if length > 0 { (result == 0) == (at == 0) }

  scaled = max(shares.portion(length, at, real_length), min(at, 1))
  min(scaled.round_up(frame_time), length)
}
