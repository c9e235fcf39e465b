// Distributes the time between cues. It sees the demo as a row of beats, each of which can be
// shorter or longer within limits, and some of which have to end on a cue.
import ./shares
import ./timecode { Micros, Span }

pub type Kind = performer | wait | hold

pub data Beat { kind: Kind, span: Span, cue: Micros? = none }

// Beat `i` lasts from `times[i]` to `times[i + 1]`.
pub type Schedule { pub readonly beats: List<Beat>, pub readonly times: List<Int> }
  claim is_schedule(@beats, @times)

// The cue on the beat before `to` can't be met. The beats from `from` on have `room`, since the cue
// before them or the start, but they take from `least` to `most`.
pub data Miss { from: Size, to: Size, room: Int, least: Int, most: Int }

// A draft has times like a schedule's, but the beats before a missed cue go at their natural pace.
pub type Fit = met(Schedule) | missed(misses: List<Miss>, draft: List<Int>)

// Whether these times keep each beat within its limits.
pub spec fn is_draft(beats: [Beat], times: [Int]) -> Bool {
  times.size == beats.size + 1 and times[0] == 0 and every i in 0..beats.size {
    beats[i].span.shortest <= times[i + 1] - times[i] <= beats[i].span.longest
  }
}

// Whether these times keep each beat within its limits, and meet every cue.
pub spec fn is_schedule(beats: [Beat], times: [Int]) -> Bool {
  times.size == beats.size + 1
    and times[0] == 0
    and every i in 0..beats.size { keeps_to(beats[i], times[i], times[i + 1]) }
}

spec fn keeps_to(beat: Beat, start: Int, end: Int) -> Bool {
  beat.span.shortest <= end - start <= beat.span.longest
    and if beat.cue is some(cue) { end == cue } else { true }
}

// Whether these beats lead from one cue, or the start, to the next cue, and can't fill that time.
pub spec fn is_impossible(beats: [Beat], from: Int, to: Int) -> Bool {
  0 <= from < to <= beats.size
    and (from == 0 or beats[from - 1].cue is not none)
    and beats[to - 1].cue is not none
    and every i in from..to - 1 { beats[i].cue is none }
    and not (least_for(beats[from..to])
      <= cue_before(beats, to) - cue_before(beats, from)
      <= most_for(beats[from..to]))
}

// Whether the miss names an impossible cue, and says truly how far off it is.
pub spec fn is_true_miss(miss: Miss, beats: [Beat]) -> Bool {
  is_impossible(beats, miss.from, miss.to)
    and miss.room == cue_before(beats, miss.to) - cue_before(beats, miss.from)
    and miss.least == least_for(beats[miss.from..miss.to])
    and miss.most == most_for(beats[miss.from..miss.to])
}

spec fn cue_before(beats: [Beat], at: Int) -> Int {
  if 0 < at <= beats.size { beats[at - 1].cue else 0 } else { 0 }
}

spec fn least_for(beats: [Beat]) -> Int { beats.sum(beat => beat.span.shortest) }
spec fn most_for(beats: [Beat]) -> Int { beats.sum(beat => beat.span.longest) }

pub fn fit(beats: [Beat]) -> Fit {
  claim if result is :met(schedule) { schedule.beats == beats }
  claim if result is :missed(misses, _) {
    misses.size > 0 and every miss in misses { is_true_miss(miss, beats) }
  }

  claim if result is :missed(misses, _) { names_all(misses, beats, beats.size) }
  claim if result is :missed(_, draft) { is_draft(beats, draft) }

  var times: List<Int> = [0], misses = List<Miss>(), from: Size = 0, start = 0
  for at, beat in beats {
    invariant from <= at and every i in from..at { beats[i].cue is none }
    invariant start == cue_before(beats, from) and (from == 0 or beats[from - 1].cue is not none)
    invariant names_all(misses, beats, at) and is_draft(beats[..from], times)
    invariant if misses.is_empty() { is_schedule(beats[..from], times) and times[from] == start }

    cue = beat.cue else continue
    section = beats[from..at + 1]
    room = cue - start
    least = section.sum(each => each.span.shortest)
    most = section.sum(each => each.span.longest)
    if not least <= room <= most {
      misses.push(Miss { from, to: at + 1, room, least, most })
      add_times(edit times, section.map(each => each.span.natural))
    } else {
      add_times(edit times, distribute(section, room))
    }

    from = at + 1
    start = cue
  }

  add_times(edit times, beats[from..].map(beat => beat.span.natural))
  if not misses.is_empty() { return :missed(misses, times) }
  :met(Schedule { beats, times })
}

// Whether each impossible cue on the first `count` beats is among the misses.
pub spec fn names_all(misses: [Miss], beats: [Beat], count: Int) -> Bool {
  every to in 0..=count {
    every from in 0..to {
      if is_impossible(beats, from, to) {
        any miss in misses { miss.to == to }
      }
    }
  }
}

fn add_times(edit times: List<Int>, lengths: [Int]) {
  require times.size >= 1
  spec base = (old times).size - 1

  claim times.size == old times.size + lengths.size and times.starts_with(old times)
  claim every i in 0..lengths.size { times[base + i + 1] - times[base + i] == lengths[i] }
  claim times[times.size - 1] == times[base] + lengths.sum()

  for length in lengths { times.push(times[times.size - 1] + length) }
}

// What spare time is spent on, in order. A stage gets some only when those before it are full.
type Stage = natural_performer | whole_waits | lingering_performer | holds

// How long a beat is once a stage is full.
fn Beat.length_after(self, stage: Stage) -> Int {
  claim @span.shortest <= result <= @span.longest

  match (stage, @kind) {
    (:holds, _) | (:whole_waits, :wait) | (:lingering_performer, :performer | :wait) =>
      @span.longest
    (:natural_performer, :wait) => @span.shortest
    (:natural_performer | :whole_waits | :lingering_performer, _) => @span.natural
  }
}

// Returns a length for each beat, such that they fill the room exactly.
fn distribute(beats: [Beat], room: Int) -> List<Int> {
  proved require least_for(beats) <= room <= most_for(beats)

  claim is_within_limits(beats, result) and result.sum() == room

  var lengths = beats.map(beat => beat.span.shortest)
  grow(edit lengths, beats, :natural_performer, room)
  grow(edit lengths, beats, :whole_waits, room)
  grow(edit lengths, beats, :lingering_performer, room)
  grow(edit lengths, beats, :holds, room)
  lengths
}

spec fn is_within_limits(beats: [Beat], lengths: [Int]) -> Bool {
  lengths.size == beats.size and every i in 0..beats.size {
    beats[i].span.shortest <= lengths[i] <= beats[i].span.longest
  }
}

// Moves each beat the same part of the way to its length after this stage, until the room is full.
fn grow(edit lengths: List<Int>, beats: [Beat], stage: Stage, room: Int) {
  proved require is_within_limits(beats, lengths) and lengths.sum() <= room

  claim is_within_limits(beats, lengths) and lengths.sum() <= room
  claim if stage is :holds and room <= most_for(beats) { lengths.sum() == room }

  var wants = List<Int>()
  for i, beat in beats {
    invariant wants.size == i
    invariant every j in 0..i { 0 <= wants[j] <= beats[j].span.longest - lengths[j] }
    invariant if stage is :holds { wants.sum() + lengths[..i].sum() == most_for(beats[..i]) }

    wants.push(max(beat.length_after(stage) - lengths[i], 0))
  }

  extras = shares.divide(min(room - lengths.sum(), wants.sum()), wants)
  for i, extra in extras { lengths[i] += extra }
}
