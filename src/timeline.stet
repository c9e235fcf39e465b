// Lays the real run out on the narration's timeline, as a scene for each move.
part proofs/timeline

import extra/tui
import ./film
import ./moves { Act, Move }
import ./pacing { Beat, Miss }
import ./run { Clip, Run }
import ./visibility
import ./shares
import ./timecode { Micros, Span }

// A shortened wait lasts at least this long, so that a viewer can notice its mark.
const shortest_marked_wait = 800_000

// Output is gathered into frames, of which a scene has 50 a second at most.
const frame_time = 20_000

// Output that's shown `at` this time in the take.
pub data Shot { at: Int, bytes: List<u8> }

pub data Scene {
  start: Int,
  end: Int,
  shots: List<Shot>,
  shortened_from: Micros?,  // The real length of a wait that was shortened.
}

pub type Timeline =
  | scenes(List<Scene>)
  // `unseen` has the positions of cued results that would be in no frame.
  | refused(misses: List<Miss>, unseen: List<Size>)

spec fn is_wait(act: Act) -> Bool { act is :prompt | :result(_) }

// The scene shows all of the clip's output and nothing else, in order, and within its own time.
spec fn is_faithful(scene: Scene, clip: Clip) -> Bool {
  scene.shots.size == clip.pieces.size and every i in 0..clip.pieces.size {
    scene.shots[i].bytes == clip.pieces[i].bytes
      and scene.start <= scene.shots[i].at <= scene.end
      and (i == 0 or scene.shots[i - 1].at <= scene.shots[i].at)
  }
}

// What came as a wait ended, as the last byte of a result does, is shown as its scene ends.
spec fn ends_together(scene: Scene, clip: Clip) -> Bool {
  every i in 0..min(clip.pieces.size, scene.shots.size) {
    if clip.pieces[i].at == clip.length { scene.shots[i].at == scene.end }
  }
}

spec fn is_shown_at_once(scene: Scene) -> Bool {
  every shot in scene.shots { shot.at == scene.start }
}

spec fn is_honest_wait(scene: Scene, clip: Clip) -> Bool {
  length = scene.end - scene.start
  if scene.shortened_from is some(real) {
    real == clip.length and 800_000 <= length < real
  } else {
    length == clip.length
  }
}

// The moves, with their real clips, and the positions of the results that vanish unless they're
// held.
pub spec data Footage { demo: List<Move>, clips: List<Clip>, fleeting: Set<Int> }

spec fn Footage.follows_cue(self, at: Int) -> Bool { @demo.get(at - 1)?.cue is not none }

spec fn Footage.must_hold(self, at: Int) -> Bool { @follows_cue(at) and @fleeting.has(at - 1) }

spec fn Footage.may_hold(self, at: Int) -> Bool {
  @must_hold(at) or @follows_cue(at) and @demo.get(at + 1)?.act is some(:result(_))
}

// A vanishing result is held for a reading pause, and for a frame if the longest pause allows.
spec fn Footage.shortest(self, at: Int) -> Int {
  move = @demo.get(at) else return 0
  if is_wait(move.act) { return min(@clips.get(at)?.length else 0, 800_000) }
  if move.act is not :hold { return move.span.shortest }
  if @must_hold(at) { max(move.span.shortest, min(20_000, move.span.longest)) } else { 0 }
}

spec fn Footage.longest(self, at: Int) -> Int {
  move = @demo.get(at) else return 0
  if is_wait(move.act) { return @clips.get(at)?.length else 0 }
  if move.act is not :hold or @may_hold(at) { move.span.longest } else { 0 }
}

spec fn obeys(scene: Scene, footage: Footage, at: Int) -> Bool {
  move = footage.demo.get(at) else return false
  clip = footage.clips.get(at) else return false
  is_faithful(scene, clip)
    and footage.shortest(at) <= scene.end - scene.start <= footage.longest(at)
    and if is_wait(move.act) {
      is_honest_wait(scene, clip) and ends_together(scene, clip)
    } else {
      scene.shortened_from is none and (move.act is not :hold or is_shown_at_once(scene))
    }
}

// Whether these scenes follow one another from the start, and each keeps all the rules of its move
// but its cue.
spec fn is_draft(scenes: [Scene], footage: Footage) -> Bool {
  scenes.size == footage.demo.size and every i in 0..scenes.size {
    obeys(scenes[i], footage, i) and scenes[i].start == if i == 0 { 0 } else { scenes[i - 1].end }
  }
}

// Whether they meet every cue too.
pub spec fn is_timeline(scenes: [Scene], footage: Footage) -> Bool {
  is_draft(scenes, footage) and every i in 0..scenes.size {
    if footage.demo[i].cue is some(cue) { scenes[i].end == cue }
  }
}

// Whether the moves from `from` up to `to` lead from one cue, or the start, to the next cue.
spec fn Footage.is_section(self, from: Int, to: Int) -> Bool {
  0 <= from < to <= @demo.size
    and (from == 0 or @follows_cue(from))
    and @follows_cue(to)
    and every i in from..to - 1 { @demo[i].cue is none }
}

spec fn Footage.room(self, from: Int, to: Int) -> Int {
  (@demo.get(to - 1)?.cue else 0) - (@demo.get(from - 1)?.cue else 0)
}

spec fn Footage.least(self, from: Int, to: Int) -> Int {
  range_list(from, to).sum(i => @shortest(i))
}

spec fn Footage.most(self, from: Int, to: Int) -> Int { range_list(from, to).sum(i => @longest(i)) }

spec fn Footage.is_at_fault(self, from: Int, to: Int) -> Bool {
  @is_section(from, to) and not (@least(from, to) <= @room(from, to) <= @most(from, to))
}

// Whether the misses name each cue that's at fault and no other, and say truly how far off it is.
pub spec fn are_the_faults(misses: [Miss], footage: Footage) -> Bool {
  (every miss in misses {
    footage.is_at_fault(miss.from, miss.to)
      and miss.room == footage.room(miss.from, miss.to)
      and miss.least == footage.least(miss.from, miss.to)
      and miss.most == footage.most(miss.from, miss.to)
  })
    and every to in 0..=footage.demo.size {
      every from in 0..to {
        if footage.is_at_fault(from, to) {
          any miss in misses { miss.to == to }
        }
      }
    }
}

// Whether this move is a cued result whose longest pause is 0, and was found to be wiped by the
// rest of the output that these scenes show at its cue.
spec fn is_unseen(demo: [Move], scenes: [Scene], blank: tui.Pane, at: Int) -> Bool {
  0 <= at < min(demo.size - 1, scenes.size)
    and demo[at].cue is not none
    and demo[at + 1].span.longest == 0
    and demo[at].act is :result(text)
    and film.screen_after(blank, film.shots_of(scenes[..at + 1])) is some(pane)
    and stays_until(scenes[at].end, pane, text, scenes[at + 1..]) == false
}

// A claim takes this on trust. To a proof, it gives none if the call doesn't return.
fn stays_until(time: Int, pane: tui.Pane, text: Str, later: [Scene]) -> Bool? {
  visibility.stays_through(pane, text, output_by(time, later))
}

// Whether the positions are those of every such cue, and no other.
pub spec fn are_the_unseen(
  positions: [Size],
  demo: [Move],
  scenes: [Scene],
  blank: tui.Pane,
) -> Bool {
  (every at in positions { is_unseen(demo, scenes, blank, at) }) and every at in 0..demo.size {
    if is_unseen(demo, scenes, blank, at) { positions.has(at) }
  }
}

// Whether the cues' times can be met, by scenes in which some cue is unseen.
pub spec fn hides_a_result(footage: Footage, blank: tui.Pane) -> Bool {
  opaque
  any scenes: List<Scene> {
    is_timeline(scenes, footage)
      and any at in 0..scenes.size { is_unseen(footage.demo, scenes, blank, at) }
  }
}

pub fn lay_out(demo: [Move], recorded: Run) -> Timeline {
  require recorded.clips.size == demo.size
  spec footage = Footage {
    demo,
    clips: recorded.clips,
    fleeting: visibility.fleeting_results(demo, recorded),
  }

  spec blank = tui.Pane.new(recorded.columns, recorded.rows, 0)

  claim if result is :scenes(scenes) {
    is_timeline(scenes, footage) and are_the_unseen([], demo, scenes, blank)
  }

  // A refusal names every cue that's at fault in either way, and no other.
  claim if result is :refused(misses, unseen) {
    misses.size + unseen.size > 0 and are_the_faults(misses, footage) and any scenes: List<Scene> {
      (if misses.is_empty() { is_timeline(scenes, footage) } else { is_draft(scenes, footage) })
        and are_the_unseen(unseen, demo, scenes, blank)
    }
  }

  // A cue is never missed if any scenes at all would have done.
  claim if result is :refused(misses, _) {
    if misses.is_empty() {
      hides_a_result(footage, blank)
    } else {
      every scenes: List<Scene> { not is_timeline(scenes, footage) }
    }
  }

  beats = beats_for(demo, recorded.clips, visibility.fleeting_results(demo, recorded))
  (times, misses): (List<Int>, List<Miss>) = match pacing.fit(beats) {
    :met(schedule) => (schedule.times, [])
    :missed(found, draft) => {
      proof misses_are_the_faults(found, beats, footage)
      proof no_timeline_has_a_fault(footage, found[0].from, found[0].to)
      (draft, found)
    }
  }

  // Even if a cue is missed, there have to be scenes, to find the results that would be unseen.
  var scenes = List<Scene>()
  for i, move in demo {
    invariant scenes.size == i and every j in 0..i {
      obeys(scenes[j], footage, j) and scenes[j].start == times[j] and scenes[j].end == times[j + 1]
    }

    scenes.push(scene_for(move, recorded.clips[i], times[i], times[i + 1]))
  }

  unseen = unseen_results(demo, scenes, recorded)
  prove is_draft(scenes, footage)
  if misses.is_empty() {
    prove is_timeline(scenes, footage)
    if unseen.is_empty() { return :scenes(scenes) }
    prove is_unseen(demo, scenes, blank, unseen[0])
    proof a_timeline_has_no_fault(scenes, footage)
  }

  :refused(misses, unseen)
}

// Whether this move is a cued result whose longest pause is 0.
fn is_never_held(demo: [Move], at: Int) -> Bool {
  demo.get(at)?.cue is not none and demo.get(at + 1)?.span.longest == 0
}

// Without a hold, more output can land in the frame at a cue, and wipe its result.
fn unseen_results(demo: [Move], scenes: [Scene], recorded: Run) -> List<Size> {
  require scenes.size == demo.size
  spec blank = tui.Pane.new(recorded.columns, recorded.rows, 0)

  claim are_the_unseen(result, demo, scenes, blank)

  var pane = tui.Pane.new(recorded.columns, recorded.rows, 0), drawn: Size = 0
  var unseen = List<Size>()
  for at, move in demo {
    invariant drawn <= at and film.has_run(pane, blank, film.shots_of(scenes[..drawn]))
    invariant every i in unseen { is_unseen(demo, scenes, blank, i) }
    invariant every i in 0..at {
      if is_unseen(demo, scenes, blank, i) { unseen.has(i) }
    }

    :result(text) = move.act else continue
    if not is_never_held(demo, at) { continue }
    for i in drawn..at + 1 {
      invariant film.has_run(pane, blank, film.shots_of(scenes[..i]))

      for j, shot in scenes[i].shots {
        invariant film.has_run(pane, blank, film.shots_of(scenes[..i]) + scenes[i].shots[..j])

        _ = pane.push(shot.bytes)
      }
    }

    drawn = at + 1
    if not visibility.stays_through(pane, text, output_by(scenes[at].end, scenes[drawn..])) {
      unseen.push(at)
    }
  }

  unseen
}

fn output_by(time: Int, scenes: [Scene]) -> List<u8> {
  var output = List<u8>()
  for scene in scenes {
    for shot in scene.shots {
      if shot.at > time { return output }
      output.extend(shot.bytes)
    }
  }

  output
}

// Whether the take rests on a result before it goes on.
type Hold = not_allowed | if_needed | required

// A cued result that's about to vanish has to be held, or nobody could read it. One that's followed
// by another result may be, since the narrator can be slower than the program.
fn hold_at(demo: [Move], at: Size, fleeting: Set<Int>) -> Hold {
  if demo.get(at - 1)?.cue is none { return :not_allowed }
  if fleeting.has(at - 1) { return :required }
  if demo.get(at + 1)?.act is some(:result(_)) { :if_needed } else { :not_allowed }
}

// Each beat has all the freedom that its move allows, and no more.
spec fn suits(beats: [Beat], footage: Footage) -> Bool {
  beats.size <= footage.demo.size and every i in 0..beats.size {
    beats[i].cue == footage.demo[i].cue
      and beats[i].span.shortest == footage.shortest(i)
      and beats[i].span.longest == footage.longest(i)
  }
}

fn beats_for(demo: [Move], clips: [Clip], fleeting: Set<Int>) -> List<Beat> {
  require clips.size == demo.size
  spec footage = Footage { demo, clips, fleeting }

  claim result.size == demo.size and suits(result, footage)

  var beats = List<Beat>()
  for i, move in demo {
    beats.push(beat_for(move, clips[i], hold_at(demo, i, fleeting)))
  }

  beats
}

fn beat_for(move: Move, clip: Clip, hold: Hold) -> Beat {
  match move.act {
    :prompt | :result(_) => {
      shortest = min(clip.length, shortest_marked_wait)
      Beat {
        kind: :wait,
        span: Span { shortest, natural: clip.length, longest: clip.length },
        cue: move.cue,
      }
    }
    :hold => {
      span = match hold {
        :not_allowed => moves.instant
        :if_needed => Span { shortest: 0, natural: 0, longest: move.span.longest }
        :required => {
          // Without a frame to itself, the result wouldn't be seen at all.
          shortest = max(move.span.shortest, min(frame_time, move.span.longest))
          Span { ..move.span, shortest, natural: max(move.span.natural, shortest) }
        }
      }

      Beat { kind: :hold, span, cue: move.cue }
    }
    :pause | :shell_key(_) | :shell_enter | :key(_) | :enter(_) => Beat {
      kind: :performer,
      span: move.span,
      cue: move.cue,
    }
  }
}

// Stretches or squeezes the clip evenly. A hold's output is all shown first, and then it's still.
fn scene_for(move: Move, clip: Clip, start: Int, end: Int) -> Scene {
  require start <= end

  claim result.start == start and result.end == end and is_faithful(result, clip)
  claim if move.act is :hold {
    is_shown_at_once(result)
  } else if clip.length > 0 or start == end {
    ends_together(result, clip)
  } else {
    true
  }

  claim result.shortened_from
    == if is_wait(move.act) and end - start < clip.length { clip.length } else { none }

  length = if move.act is :hold { 0 } else { end - start }
  var shots = List<Shot>(), offset = 0
  for i, piece in clip.pieces {
    invariant shots.size == i
      and 0 <= offset <= length
      and (i == 0 or shots[i - 1].at == start + offset)
    invariant i == 0 or offset == even_offset(clip.pieces[i - 1].at, clip.length, length)

    proof if i > 0 {
      offsets_keep_their_order(clip.pieces[i - 1].at, piece.at, clip.length, length)
    }

    offset = offset_of(piece.at, clip.length, length)
    shots.push(Shot { at: start + offset, bytes: piece.bytes })
  }

  is_shortened = move.act is :prompt | :result(_) and length < clip.length
  Scene { start, end, shots, shortened_from: if is_shortened { clip.length } else { none } }
}

// How far into a scene of this length to show what came `at` this time in its clip.
fn offset_of(at: Micros, real_length: Micros, length: Int) -> Int {
  require at <= real_length and length >= 0

  claim 0 <= result <= length and result == even_offset(at, real_length, length)
  claim if at == real_length and at > 0 { result == length }

  // Later output stays out of the scene's first frame, which may be a cue's.
  claim if length > 0 { (result == 0) == (at == 0) }

  scaled = max(shares.portion(length, at, real_length), min(at, 1))
  min(scaled.round_up(frame_time), length)
}

spec fn even_offset(at: Int, real_length: Int, length: Int) -> Int {
  if at <= 0 or real_length <= 0 { return 0 }
  min(max(length * at / real_length, 1).ceil_div(20_000) * 20_000, length)
}
