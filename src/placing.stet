// Gives each of a script's cues its moment, or finds why it has none.
import ./script { Cue }
import ./timecode { Micros }

pub data Placed { cue: Cue, at: Micros }
pub data Unplaced { cue: Cue, fault: Fault }

pub type Fault = | too_early(at: Micros, above: Placed)

pub type Placing = placed(List<Placed>) | refused(List<Unplaced>)

pub fn place(cues: [Cue]) -> Placing {
  var timed = List<Placed>(), faults = List<Unplaced>()
  for cue in cues {
    placed = Placed { cue, at: cue.time }

    // A cue that's too early is still the one that the next has to follow.
    if timed.last() is some(above) and placed.at <= above.at {
      faults.push(Unplaced { cue, fault: :too_early(placed.at, above) })
    }

    timed.push(placed)
  }

  if faults.is_empty() { :placed(timed) } else { :refused(faults) }
}
