// What `lay_out` claims: how long each scene may be, when it shows its output, and which cues are
// at fault.
part of timeline

spec fn is_wait(act: Act) -> Bool { act is :prompt | :result(_) }

// The scene shows all of the clip's output and nothing else, in order, and within its own time.
spec fn is_faithful(scene: Scene, clip: Clip) -> Bool {
  scene.shots.size == clip.pieces.size and every i in 0..clip.pieces.size {
    scene.shots[i].bytes == clip.pieces[i].bytes
      and scene.start <= scene.shots[i].at <= scene.end
      and (i == 0 or scene.shots[i - 1].at <= scene.shots[i].at)
  }
}

// What came as a wait ended, as the last byte of a result does, is shown as its scene ends.
spec fn ends_together(scene: Scene, clip: Clip) -> Bool {
  every i in 0..min(clip.pieces.size, scene.shots.size) {
    if clip.pieces[i].at == clip.length { scene.shots[i].at == scene.end }
  }
}

spec fn is_shown_at_once(scene: Scene) -> Bool {
  every shot in scene.shots { shot.at == scene.start }
}

spec fn is_honest_wait(scene: Scene, clip: Clip) -> Bool {
  length = scene.end - scene.start
  if scene.shortened_from is some(real) {
    real == clip.length and 800_000 <= length < real
  } else {
    length == clip.length
  }
}

// The moves, with their real clips, and the positions of the results that vanish unless they're
// held.
pub spec data Footage { demo: List<Move>, clips: List<Clip>, fleeting: Set<Int> }

spec fn Footage.follows_cue(self, at: Int) -> Bool { @demo.get(at - 1)?.cue is not none }

spec fn Footage.must_hold(self, at: Int) -> Bool { @follows_cue(at) and @fleeting.has(at - 1) }

spec fn Footage.may_hold(self, at: Int) -> Bool {
  @must_hold(at) or @follows_cue(at) and @demo.get(at + 1)?.act is some(:result(_))
}

// A vanishing result is held for a reading pause, and for a frame if the longest pause allows.
spec fn Footage.shortest(self, at: Int) -> Int {
  move = @demo.get(at) else return 0
  if is_wait(move.act) { return min(@clips.get(at)?.length else 0, 800_000) }
  if move.act is not :hold { return move.span.shortest }
  if @must_hold(at) { max(move.span.shortest, min(20_000, move.span.longest)) } else { 0 }
}

spec fn Footage.longest(self, at: Int) -> Int {
  move = @demo.get(at) else return 0
  if is_wait(move.act) { return @clips.get(at)?.length else 0 }
  if move.act is not :hold or @may_hold(at) { move.span.longest } else { 0 }
}

spec fn obeys(scene: Scene, footage: Footage, at: Int) -> Bool {
  move = footage.demo.get(at) else return false
  clip = footage.clips.get(at) else return false
  is_faithful(scene, clip)
    and footage.shortest(at) <= scene.end - scene.start <= footage.longest(at)
    and if is_wait(move.act) {
      is_honest_wait(scene, clip) and ends_together(scene, clip)
    } else {
      scene.shortened_from is none and (move.act is not :hold or is_shown_at_once(scene))
    }
}

// Whether these scenes follow one another from the start, and each keeps all the rules of its move
// but its cue.
spec fn is_draft(scenes: [Scene], footage: Footage) -> Bool {
  scenes.size == footage.demo.size and every i in 0..scenes.size {
    obeys(scenes[i], footage, i) and scenes[i].start == if i == 0 { 0 } else { scenes[i - 1].end }
  }
}

// Whether they meet every cue too.
pub spec fn is_timeline(scenes: [Scene], footage: Footage) -> Bool {
  is_draft(scenes, footage) and every i in 0..scenes.size {
    if footage.demo[i].cue is some(cue) { scenes[i].end == cue }
  }
}

// Whether the moves from `from` up to `to` lead from one cue, or the start, to the next cue.
spec fn Footage.is_section(self, from: Int, to: Int) -> Bool {
  0 <= from < to <= @demo.size
    and (from == 0 or @follows_cue(from))
    and @follows_cue(to)
    and every i in from..to - 1 { @demo[i].cue is none }
}

spec fn Footage.room(self, from: Int, to: Int) -> Int {
  (@demo.get(to - 1)?.cue else 0) - (@demo.get(from - 1)?.cue else 0)
}

spec fn Footage.least(self, from: Int, to: Int) -> Int {
  range_list(from, to).sum(i => @shortest(i))
}

spec fn Footage.most(self, from: Int, to: Int) -> Int { range_list(from, to).sum(i => @longest(i)) }

spec fn Footage.is_at_fault(self, from: Int, to: Int) -> Bool {
  @is_section(from, to) and not (@least(from, to) <= @room(from, to) <= @most(from, to))
}

// Whether the misses name each cue that's at fault and no other, and say truly how far off it is.
pub spec fn are_the_faults(misses: [Miss], footage: Footage) -> Bool {
  (every miss in misses {
    footage.is_at_fault(miss.from, miss.to)
      and miss.room == footage.room(miss.from, miss.to)
      and miss.least == footage.least(miss.from, miss.to)
      and miss.most == footage.most(miss.from, miss.to)
  })
    and every to in 0..=footage.demo.size {
      every from in 0..to {
        if footage.is_at_fault(from, to) {
          any miss in misses { miss.to == to }
        }
      }
    }
}

// Whether this move is a cued result whose longest pause is 0, and was found to be wiped by the
// rest of the output that these scenes show at its cue.
spec fn is_unseen(demo: [Move], scenes: [Scene], blank: tui.Pane, at: Int) -> Bool {
  0 <= at < min(demo.size - 1, scenes.size)
    and demo[at].cue is not none
    and demo[at + 1].span.longest == 0
    and demo[at].act is :result(text)
    and film.screen_after(blank, film.shots_of(scenes[..at + 1])) is some(pane)
    and stays_until(scenes[at].end, pane, text, scenes[at + 1..]) == false
}

// A claim takes this on trust. To a proof, it gives none if the call doesn't return.
fn stays_until(time: Int, pane: tui.Pane, text: Str, later: [Scene]) -> Bool? {
  visibility.stays_through(pane, text, output_by(time, later))
}

// Whether the positions are those of every such cue, and no other.
pub spec fn are_the_unseen(
  positions: [Size],
  demo: [Move],
  scenes: [Scene],
  blank: tui.Pane,
) -> Bool {
  (every at in positions { is_unseen(demo, scenes, blank, at) }) and every at in 0..demo.size {
    if is_unseen(demo, scenes, blank, at) { positions.has(at) }
  }
}

// Whether the cues' times can be met, by scenes in which some cue is unseen.
pub spec fn hides_a_result(footage: Footage, blank: tui.Pane) -> Bool {
  opaque
  any scenes: List<Scene> {
    is_timeline(scenes, footage)
      and any at in 0..scenes.size { is_unseen(footage.demo, scenes, blank, at) }
  }
}
