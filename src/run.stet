// What really happened on the terminal: a clip for each move.
import json { Json }
import ./moves { Act }
import ./script { Columns, Rows }
import ./timecode { Micros }

// Output that arrived `at` this long after its clip began.
pub data Piece { at: Micros, bytes: List<u8> }

pub data Clip { act: Act, length: Micros, pieces: List<Piece> = [] }
  where every i in 0..pieces.size {
    pieces[i].at <= length and (i == 0 or pieces[i - 1].at <= pieces[i].at)
  }

pub data Run { columns: Columns, rows: Rows, clips: List<Clip> }

pub Run is Json { is_saved = true }
