// What `shoot` claims: what a viewer sees at each microsecond of a take.
part of film

// Whether the scenes follow one another from the start, each with its own shots in order.
pub spec fn is_in_sequence(scenes: [Scene]) -> Bool {
  every i, scene in scenes {
    0 <= scene.start <= scene.end
      and scene.start == (if i == 0 { 0 } else { scenes[i - 1].end })
      and every j, shot in scene.shots {
        scene.start <= shot.at <= scene.end and (j == 0 or scene.shots[j - 1].at <= shot.at)
      }
  }
}

// All through each scene, a viewer sees its mark if it has one, and otherwise none. The take ends
// when the scenes do, and with no mark.
pub spec fn is_take_of(events: [Event], scenes: [Scene], blank: tui.Pane, layout: Layout) -> Bool {
  end = end_of(scenes)
  is_in_order(events)
    and events.last()?.at == end
    and is_right_before(end, events, scenes, blank, layout)
    and is_right_at(end, events, scenes, blank, none, layout)
}

spec fn is_right_before(
  end: Int,
  events: [Event],
  scenes: [Scene],
  blank: tui.Pane,
  layout: Layout,
) -> Bool {
  every scene in scenes {
    every time in scene.start..min(scene.end, end) {
      is_right_at(time, events, scenes, blank, mark_of(scene), layout)
    }
  }
}

// The events so far show this mark, with the screen that the shots so far make: all of those
// shots, in their order, and no later one.
spec fn is_right_at(
  time: Int,
  events: [Event],
  scenes: [Scene],
  blank: tui.Pane,
  mark: Mark?,
  layout: Layout,
) -> Bool {
  screen_after(blank, shots_by(time, scenes)) is some(screen)
    and shows(output_by(time, events), screen, mark, layout)
}

spec fn mark_of(scene: Scene) -> Mark? {
  real = scene.shortened_from else return none
  if 0 <= scene.start <= scene.end { Mark { real, shown: scene.end - scene.start } } else { none }
}

spec fn end_of(scenes: [Scene]) -> Int { scenes.last()?.end else 0 }

spec fn is_in_order(events: [Event]) -> Bool {
  every i in 1..events.size { events[i - 1].at <= events[i].at }
}

pub spec fn shots_of(scenes: [Scene]) -> [Shot] { scenes.flat_map(scene => scene.shots) }

spec fn shots_by(time: Int, scenes: [Scene]) -> [Shot] {
  shots_of(scenes).filter(shot => shot.at <= time)
}

spec fn output_of(events: [Event]) -> [u8] {
  events.flat_map(event => if event.kind is :output { event.text.bytes } else { [] })
}

spec fn output_by(time: Int, events: [Event]) -> [u8] {
  output_of(events.filter(event => event.at <= time))
}

pub spec fn screen_after(blank: tui.Pane, shots: [Shot]) -> tui.Pane? {
  last = shots.last() else return blank
  after_output(try screen_after(blank, shots[..shots.size - 1]), last.bytes)
}

spec data Still { screen: tui.Pane, mark: Mark?, layout: Layout }
spec data Reel { stills: List<Still> }
spec data Projection { display: tui.Display, output: List<u8> }

// Whether this is the output of a new Display that has drawn some pictures, and this one last. That
// a terminal then shows that picture is a promise of extra/tui.
spec fn shows(output: [u8], screen: tui.Pane, mark: Mark?, layout: Layout) -> Bool {
  opaque
  any reel: Reel {
    projection_of(reel.stills + [Still { screen, mark, layout }]) is some(projection)
      and projection.output == output
  }
}

spec fn projection_of(stills: [Still]) -> Projection? {
  last = stills.last() else return Projection { display: new_display(), output: [] }
  before = try projection_of(stills[..stills.size - 1])
  (display, text) = try after_drawing(before.display, last.screen, last.mark, last.layout)
  Projection { display, output: before.output + text.bytes }
}

// A claim can't call what edits its argument, so it calls these two. To a proof, they give none
// if the call doesn't return.
fn after_output(screen: tui.Pane, bytes: [u8]) -> tui.Pane? {
  var after = copy screen
  _ = after.push(bytes)
  after
}

fn after_drawing(
  display: tui.Display,
  screen: tui.Pane,
  mark: Mark?,
  layout: Layout,
) -> (tui.Display, Text)? {
  var after = copy display
  text = after.draw(picture(screen, mark, layout))
  (after, text)
}
