// What really happened on the terminal: a clip for each move.
import json { Json }
import ./moves { Act, Move }
import ./script { Columns, Rows }
import ./timecode { Micros }

// Output that arrived `at` this long after its clip began.
pub data Piece { at: Micros, bytes: List<u8> }

// `delay` is what the performer meant to wait before a key or in a pause. A hold's `length` is
// that of its result's burst, and the next clip covers that time too.
pub data Clip { act: Act, delay: Int, length: Micros, pieces: List<Piece> = [] }
  where every i in 0..pieces.size {
    pieces[i].at <= length and (i == 0 or pieces[i - 1].at <= pieces[i].at)
  }

pub data Run { columns: Columns, rows: Rows, clips: List<Clip> }

pub Run is Json { is_saved = true }

// Returns the first move that wasn't performed as it now stands, or none if this is a run of these
// very moves. So cues may change after a run, but not what's typed or awaited.
pub fn Run.first_difference(self, demo: [Move]) -> Size? {
  claim if result is none {
    @clips.size == demo.size and every i in 0..demo.size {
      @clips[i].act == demo[i].act and @clips[i].delay == demo[i].span.shortest
    }
  }

  for i, move in demo {
    clip = @clips.get(i) else return i
    if clip.act != move.act or clip.delay != move.span.shortest { return i }
  }

  if @clips.size > demo.size { demo.size } else { none }
}
