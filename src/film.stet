// Draws the scenes as a take. The real output goes through a terminal emulator, and a mark is added
// to each picture afterward, so no program can erase it.
part viewing, proofs/film

import extra/tui
import ./cast { Event, Take }
import ./moves { Move }
import ./overlay { mark_style }
import ./script { Columns, Rows }
import ./timecode { Micros }
import ./timeline { Scene, Shot }

// A mark has a row of its own below the screen, or else shares the screen with the output.
pub table Layout | extra_rows: Size {
  mark_row       | 1
  exact_size     | 0
}

pub fn shoot(demo: [Move], scenes: [Scene], columns: Columns, rows: Rows, layout: Layout) -> Take {
  require scenes.size == demo.size
  proved require is_in_sequence(scenes)
  spec blank = tui.Pane.new(columns, rows, 0)

  claim result.columns == columns and result.rows == rows + layout.extra_rows
  claim is_take_of(result.events, scenes, blank, layout)

  var camera = Camera { pane: tui.Pane.new(columns, rows, 0), layout }
  proof nothing_is_drawn_at_first()
  for i, scene in scenes {
    invariant camera.is_sound() and camera.layout == layout and camera.now == end_of(scenes[..i])

    // The screen has had every shot of the earlier scenes.
    invariant has_run(camera.pane, blank, shots_of(scenes[..i]))
    invariant is_right_before(camera.now, camera.events, scenes, blank, layout)

    camera.mark = mark_for(scene)
    for j, shot in scene.shots {
      invariant camera.is_sound() and camera.layout == layout and camera.mark == mark_of(scene)

      // The camera stands at the last shot.
      invariant camera.now == if j == 0 { scene.start } else { scene.shots[j - 1].at }
      invariant has_run(camera.pane, blank, shots_of(scenes[..i]) + scene.shots[..j])

      // All that it drew before then is right.
      invariant is_right_before(camera.now, camera.events, scenes, blank, layout)

      spec earlier = camera
      camera.advance_to(shot.at)
      proof still_stretch_is_right(earlier, camera, scenes, blank, i, j)
      spec pane = camera.pane
      _ = camera.pane.push(shot.bytes)
      proof one_more_shot(pane, camera.pane, blank, shots_of(scenes[..i]) + scene.shots[..j], shot)
    }

    spec earlier = camera
    camera.advance_to(scene.end)
    proof still_stretch_is_right(earlier, camera, scenes, blank, i, scene.shots.size)
    if demo[i].cue is not none and demo[i].act is :result(text) {
      marker = Event { at: scene.end, kind: :marker, text }
      proof one_more_event(camera.events, marker)
      camera.events.push(marker)
    }
  }

  // A player stops at the last event, so this one is kept even if it draws nothing.
  camera.mark = none
  last = camera.draw()
  proof one_more_event(camera.events, last)
  camera.events.push(last)
  proof all_shots_are_shown_at_the_end(scenes)
  is_exact_size = layout is :exact_size
  Take { columns, rows: rows + layout.extra_rows, is_exact_size, events: camera.events }
}

// A wait of the `real` length is `shown` for less.
data Mark { real: Micros, shown: Int }

fn mark_for(scene: Scene) -> Mark? {
  Mark { real: try scene.shortened_from, shown: scene.end - scene.start }
}

// The lengths are rounded apart, so that they never look equal.
fn Mark.label(self) -> Text {
  claim not result.is_empty()

  " >> {tenths(@real.ceil_div(100_000))}s wait shortened to {tenths(@shown / 100_000)}s "
}

// From the longest to the shortest, for a screen that may have little room.
fn Mark.wordings(self) -> List<Text> { [@label(), " >> wait shortened ", " >> ", ">>"] }

fn tenths(count: Int) -> Text { "{count / 10}.{count % 10}" }

type Camera {
  pane: tui.Pane,
  layout: Layout,
  display: tui.Display = new_display(),
  mark: Mark? = none,
  now: Int = 0,
  events: List<Event> = [],
}

fn new_display() -> tui.Display { tui.Display.new(tui.Modes { paste: false }) }

// Everything that happens at one moment goes into one frame, which is drawn as time moves on.
fn Camera.advance_to(edit self, time: Int) {
  proved require @is_sound() and time >= @now

  claim @is_sound() and @now == time and @mark == old @mark and identical(@pane, old @pane)
  claim @layout == old @layout and holds_still(old self, self)

  if time == @now { return }
  event = @draw()
  proof one_more_event(@events, event)
  if not event.text.is_empty() { @events.push(event) }
  @now = time
}

fn Camera.draw(edit self) -> Event {
  proved require @is_sound()

  claim identical(self, Camera { ..old self, display: @display })
  claim result.at == @now and result.kind is :output
  claim has_drawn(@display, output_of(@events) + result.text.bytes)
  claim shows(output_of(@events) + result.text.bytes, @pane, @mark, @layout)

  text = @display.draw(picture(@pane, @mark, @layout))
  proof one_more_picture(old @display, output_of(@events), @pane, @mark, @layout, @display, text)
  Event { at: @now, kind: :output, text }
}

fn picture(pane: tui.Pane, mark: Mark?, layout: Layout) -> tui.Frame {
  claim result.columns == pane.columns and result.rows == pane.rows + layout.extra_rows

  var screen = pane.frame(0)
  if layout is :exact_size {
    if mark is some(shown) { overlay.put_mark(edit screen, shown.wordings()) }
    return screen
  }

  var frame = tui.Frame.new((screen.columns, screen.rows + 1))
  frame.put_frame(0, 0, screen)
  label = mark?.label() else ""
  frame.put(max(screen.columns - label.size, 0), screen.rows, label, mark_style)
  frame.cursor = screen.cursor
  frame
}
