// Lemmas for `shoot`.
part of film

spec fn Camera.is_sound(self) -> Bool {
  is_in_order(@events)
    and (every event in @events { event.at <= @now })
    and has_drawn(@display, output_of(@events))
}

spec fn has_drawn(display: tui.Display, output: [u8]) -> Bool {
  opaque
  any reel: Reel { is_projection_of(reel, display, output) }
}

spec fn is_projection_of(reel: Reel, display: tui.Display, output: [u8]) -> Bool {
  projection_of(reel.stills) is some(projection)
    and identical(projection.display, display)
    and projection.output == output
}

pub spec fn has_run(screen: tui.Pane, blank: tui.Pane, shots: [Shot]) -> Bool {
  screen_after(blank, shots) is some(expected) and identical(expected, screen)
}

// The past is as it was, and the earlier camera's picture fills the time between the two.
spec fn holds_still(earlier: Camera, later: Camera) -> Bool {
  (every time in 0..earlier.now {
    output_by(time, later.events) == output_by(time, earlier.events)
  })
    and every time in earlier.now..later.now {
      shows(output_by(time, later.events), earlier.pane, earlier.mark, earlier.layout)
    }
}

proof fn nothing_is_drawn_at_first() {
  claim has_drawn(new_display(), [])

  prove is_projection_of(Reel { stills: [] }, new_display(), [])
}

proof fn one_more_picture(
  display: tui.Display,
  output: [u8],
  screen: tui.Pane,
  mark: Mark?,
  layout: Layout,
  after: tui.Display,
  text: Text,
) {
  require has_drawn(display, output)
  require after_drawing(display, screen, mark, layout) is some(drawn)
    and identical(drawn.0, after)
    and drawn.1 == text

  claim has_drawn(after, output + text.bytes) and shows(output + text.bytes, screen, mark, layout)

  prove every reel: Reel {
    if is_projection_of(reel, display, output) {
      has_drawn(after, output + text.bytes) and shows(output + text.bytes, screen, mark, layout)
    }
  } by {
    prove is_projection_of(
      Reel { stills: reel.stills + [Still { screen, mark, layout }] },
      after,
      output + text.bytes,
    )
  }
}

proof fn one_more_shot(
  screen: tui.Pane,
  after: tui.Pane,
  blank: tui.Pane,
  shots: [Shot],
  shot: Shot,
) {
  require has_run(screen, blank, shots)
  require after_output(screen, shot.bytes) is some(next) and identical(next, after)

  claim has_run(after, blank, shots + [shot])
}

proof fn one_more_event(events: [Event], event: Event) {
  require every each in events { each.at <= event.at }

  claim output_of(events + [event])
    == output_of(events) + if event.kind is :output { event.text.bytes } else { [] }
  claim every time: Int {
    if time < event.at {
      output_by(time, events + [event]) == output_by(time, events)
    } else {
      output_by(time, events) == output_of(events)
        and output_by(time, events + [event]) == output_of(events + [event])
    }
  }
}

// No shot falls between two that are neighbors, so one picture is right for all that time.
proof fn still_stretch_is_right(
  earlier: Camera,
  later: Camera,
  scenes: [Scene],
  blank: tui.Pane,
  i: Int,
  j: Int,
) {
  require is_in_sequence(scenes) and 0 <= i < scenes.size and 0 <= j <= scenes[i].shots.size
  require earlier.now == if j == 0 { scenes[i].start } else { scenes[i].shots[j - 1].at }
  require later.now == if j == scenes[i].shots.size { scenes[i].end } else { scenes[i].shots[j].at }
  require earlier.mark == mark_of(scenes[i])
  require has_run(earlier.pane, blank, shots_of(scenes[..i]) + scenes[i].shots[..j])
  require is_right_before(earlier.now, earlier.events, scenes, blank, earlier.layout)
    and holds_still(earlier, later)

  claim is_right_before(later.now, later.events, scenes, blank, earlier.layout)

  prove every time in earlier.now..later.now {
    is_right_at(time, later.events, scenes, blank, earlier.mark, earlier.layout)
  } by {
    shots_so_far(scenes, i, j, time)
  }

  // No other scene overlaps this stretch, so no other mark is owed in it.
  prove every k in 0..scenes.size {
    (k >= i or scenes[k].end <= scenes[i].start) and (k <= i or scenes[i].end <= scenes[k].start)
  } by {
    // The lemma takes the earlier scene first.
    if k < i {
      scenes_keep_their_order(scenes, k, i)
    } else if k > i {
      scenes_keep_their_order(scenes, i, k)
    }
  }
}

proof fn scenes_keep_their_order(scenes: [Scene], first: Int, second: Int) {
  require is_in_sequence(scenes) and 0 <= first < second < scenes.size

  claim scenes[first].end <= scenes[second].start

  if first + 1 < second { scenes_keep_their_order(scenes, first, second - 1) }
}

proof fn shots_so_far(scenes: [Scene], i: Int, j: Int, time: Int) {
  require is_in_sequence(scenes) and 0 <= i < scenes.size and 0 <= j <= scenes[i].shots.size
  require time >= if j == 0 { scenes[i].start } else { scenes[i].shots[j - 1].at }
  require time < if j == scenes[i].shots.size { scenes[i].end } else { scenes[i].shots[j].at }

  claim identical(shots_by(time, scenes), shots_of(scenes[..i]) + scenes[i].shots[..j])

  earlier_shots_are_shown(scenes, i, time)
  later_shots_are_hidden(scenes, i + 1, time)
  shots = scenes[i].shots
  filter_all(shots_of(scenes[..i]) + shots[..j], shot => shot.at <= time)
  filter_none(shots[j..] + shots_of(scenes[i + 1..]), shot => shot.at <= time)
  prove identical(
    shots_of(scenes),
    (shots_of(scenes[..i]) + shots[..j]) + (shots[j..] + shots_of(scenes[i + 1..])),
  )
}

proof fn all_shots_are_shown_at_the_end(scenes: [Scene]) {
  require is_in_sequence(scenes)

  claim identical(shots_by(end_of(scenes), scenes), shots_of(scenes))
}

proof fn earlier_shots_are_shown(scenes: [Scene], count: Int, time: Int) {
  require is_in_sequence(scenes) and 0 <= count <= scenes.size and end_of(scenes[..count]) <= time

  claim every shot in shots_of(scenes[..count]) { shot.at <= time }

  if count > 0 { earlier_shots_are_shown(scenes, count - 1, time) }
}

proof fn later_shots_are_hidden(scenes: [Scene], from: Int, time: Int) {
  require is_in_sequence(scenes) and 0 < from <= scenes.size and time < scenes[from - 1].end
  decreases scenes.size - from

  claim every shot in shots_of(scenes[from..]) { shot.at > time }

  if from < scenes.size { later_shots_are_hidden(scenes, from + 1, time) }
}
