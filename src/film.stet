// Draws the scenes as a take. The real output goes through a terminal emulator, and the take has
// one more row than that screen. So no program can erase a mark, and no mark can cover any output.
import extra/tui
import ./cast { Event, Take }
import ./moves { Move }
import ./script { Columns, Rows }
import ./timeline { Scene }

const mark_style = tui.Style { color: :black, background: :yellow }

pub fn shoot(demo: [Move], scenes: [Scene], columns: Columns, rows: Rows) -> Take {
  require scenes.size == demo.size

  var camera = Camera { pane: tui.Pane.new(columns, rows, 0) }
  for i, scene in scenes {
    camera.mark = mark_for(scene)
    for shot in scene.shots {
      camera.advance_to(shot.at)
      _ = camera.pane.push(shot.bytes)
    }

    camera.advance_to(scene.end)
    if demo[i].cue is not none and demo[i].act is :result(text) {
      camera.events.push(Event { at: scene.end, kind: :marker, text })
    }
  }

  // A player stops at the last event, so this one is kept even if it draws nothing.
  camera.mark = ""
  last = camera.draw()
  camera.events.push(last)
  Take { columns, rows: rows + 1, events: camera.events }
}

// The lengths are rounded apart, so that they never look equal.
fn mark_for(scene: Scene) -> Text {
  claim result.is_empty() == (scene.shortened_from is none)

  real = scene.shortened_from else return ""
  shown = scene.end - scene.start
  " >> {tenths(real.ceil_div(100_000))}s wait shortened to {tenths(shown / 100_000)}s "
}

fn tenths(count: Int) -> Text { "{count / 10}.{count % 10}" }

type Camera {
  pane: tui.Pane,
  display: tui.Display = tui.Display.new(tui.Modes { paste: false }),
  mark: Text = "",
  now: Int = 0,
  events: List<Event> = [],
}

// Everything that happens at one moment goes into one frame, which is drawn as time moves on.
fn Camera.advance_to(edit self, time: Int) {
  if time == @now { return }
  event = @draw()
  if not event.text.is_empty() { @events.push(event) }
  @now = time
}

fn Camera.draw(edit self) -> Event {
  screen = @pane.frame(0)
  var frame = tui.Frame.new((screen.columns, screen.rows + 1))
  frame.put_frame(0, 0, screen)
  frame.put(max(screen.columns - @mark.size, 0), screen.rows, @mark, mark_style)
  frame.cursor = screen.cursor
  Event { at: @now, kind: :output, text: @display.draw(frame) }
}
