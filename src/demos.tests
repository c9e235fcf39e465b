// For tests that start from the text of a script whose times are all plain.
import ./moves { Move }
import ./placing
import ./script { Script }
import ./speech { Narration }

// The script with its cues placed and written in.
pub fn timed_script(text: Str) -> Script {
  draft = script.parse(text)
  :placed(cues) =
    placing.place(draft.cues, Narration { words: [], end: 0 }) else panic("a cue can't be placed")
  placing.write_in(draft.script, cues)
}

pub fn moves_of(text: Str) -> List<Move> { moves.spell_out(timed_script(text)) }
