// Terms and lemmas for the proofs of `lay_out`.
part of timeline

spec fn even_offset(at: Int, real_length: Int, length: Int) -> Int {
  if at <= 0 or real_length <= 0 { return 0 }
  min(max(length * at / real_length, 1).ceil_div(20_000) * 20_000, length)
}

proof fn offsets_keep_their_order(earlier: Int, later: Int, real_length: Int, length: Int) {
  require 0 <= earlier <= later and length >= 0

  claim even_offset(earlier, real_length, length) <= even_offset(later, real_length, length)
}

// Each beat has all the freedom that its move allows, and no more.
spec fn suits(beats: [Beat], footage: Footage) -> Bool {
  beats.size <= footage.demo.size and every i in 0..beats.size {
    beats[i].cue == footage.demo[i].cue
      and beats[i].span.shortest == footage.shortest(i)
      and beats[i].span.longest == footage.longest(i)
  }
}

proof fn misses_are_the_faults(misses: [Miss], beats: [Beat], footage: Footage) {
  require beats.size == footage.demo.size and suits(beats, footage)
  require every miss in misses { pacing.is_true_miss(miss, beats) }
  require pacing.names_all(misses, beats, beats.size)

  claim are_the_faults(misses, footage)

  prove every to in 0..=beats.size {
    every from in 0..to { is_same_section(beats, footage, from, to) }
  }
}

spec fn is_same_section(beats: [Beat], footage: Footage, from: Int, to: Int) -> Bool {
  0 <= from < to <= beats.size
    and pacing.is_impossible(beats, from, to) == footage.is_at_fault(from, to)
    and beats[from..to].sum(beat => beat.span.shortest) == footage.least(from, to)
    and beats[from..to].sum(beat => beat.span.longest) == footage.most(from, to)
}

proof fn no_timeline_has_a_fault(footage: Footage, from: Int, to: Int) {
  require footage.is_at_fault(from, to)

  claim every scenes: List<Scene> { not is_timeline(scenes, footage) } by {
    if is_timeline(scenes, footage) { lengths_add_up(scenes, footage, from, to) }
  }
}

proof fn lengths_add_up(scenes: [Scene], footage: Footage, from: Int, to: Int) {
  require is_timeline(scenes, footage) and 0 <= from < to <= scenes.size

  claim footage.least(from, to) <= scenes[to - 1].end - scenes[from].start <= footage.most(from, to)

  if from + 1 < to { lengths_add_up(scenes, footage, from, to - 1) }
}

proof fn a_timeline_has_no_fault(scenes: [Scene], footage: Footage) {
  require is_timeline(scenes, footage)

  claim are_the_faults([], footage)

  prove every to in 0..=footage.demo.size {
    every from in 0..to { not footage.is_at_fault(from, to) }
  } by {
    lengths_add_up(scenes, footage, from, to)
  }
}
