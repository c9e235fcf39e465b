// Spells a script out as moves: each key, pause and wait of the demo, in order.
part spelling, proofs/moves

import random
import extra/tui { Keystroke }
import ./rhythm
import ./script { Limits, Line, Reading, Script, Typing }
import ./timecode { Micros, Span }

pub type Act =
  | prompt        // Waits until the shell is ready for a command.
  | result(Text)  // Waits until the command shows this text.
  | hold          // Follows each result. It takes no real time, but a take may rest here.
  | pause         // Lets the viewer read.
  | shell_key(Keystroke)
  | shell_enter
  | key(Keystroke)      // A key for the running command.
  | enter(typed: Text)  // Ends a line that was typed into the running command.

pub data Move {
  line: Int,
  act: Act,
  // The length of a pause or a hold, or the delay before a key. A wait takes as long as it takes.
  span: Span = instant,
  timeout: Micros = 0,
  cue: Micros? = none,  // When the move has to end in the take.
  // Whether a `key` is a `press`, and no part of a typed line. Saved runs have one act for both.
  is_press: Bool = false,
}

pub const instant = Span { shortest: 0, natural: 0, longest: 0 }
const usual_pause = 1_500_000

pub fn spell_out(script: Script) -> List<Move> {
  claim spells(result, script)

  var moves = List<Move>(), lines_typed = 0
  var command: Line? = none, timeout = Limits {}.timeout
  for i, line in script.lines {
    // The moves so far are just those of the lines above this one.
    invariant moves.size == first_move(script.lines, i) and spells_lines(moves, script.lines, i)

    spec before = moves
    pause = Move { line: line.number, act: :pause, span: reading_span(line.limits.reading) }
    match line.action {
      :run(text) => {
        moves.push(Move { line: command?.number else line.number, act: :prompt, timeout })
        moves.push(if i == 0 { opening(pause) } else { pause })
        moves.append(typing(line, text, script.seed, lines_typed))
        lines_typed += 1
        command = line
      }
      :answer(text) => {
        moves.push(pause)
        moves.append(typing(line, text, script.seed, lines_typed))
        lines_typed += 1
      }
      :press(stroke) =>
        moves.extend([pause, Move { line: line.number, act: :key(stroke), is_press: true }])
      :await(text, cue) => {
        moves.push(Move {
          line: line.number,
          act: :result(text),
          timeout: line.limits.timeout,
          cue,
        })

        moves.push(Move { ..pause, act: :hold })
      }
    }

    proof one_more_line(before, moves, script.lines, i)
    timeout = line.limits.timeout
  }

  last = command else panic("a script begins with a run")
  moves.push(Move { line: last.number, act: :prompt, timeout })
  moves.push(Move {
    line: script.end?.line else last.number,
    act: :pause,
    span: reading_span(script.limits.reading),
    cue: script.end?.at,
  })

  moves
}

fn reading_span(reading: Reading) -> Span {
  Reading { shortest, longest } = reading
  Span { shortest, natural: usual_pause.clamp(shortest, longest), longest }
}

// There's nothing to read before the first command, so it can wait out any introduction.
fn opening(pause: Move) -> Move {
  Move { ..pause, span: Span { ..pause.span, longest: timecode.max_micros } }
}

// The first key comes as the pause ends, and each of the others after its delay.
fn typing(line: Line, text: Str, seed: Int, lines_typed: Int) -> List<Move> {
  proved require line.action is :run(_) | :answer(_)

  claim is_typing(result, line, text)

  var rng = random.stream(seed, lines_typed)
  is_for_shell = line.action is :run(_)
  keys = text.char_list()
  var moves = List<Move>(), span = instant
  delays = rhythm.delays(keys, line.limits.typing, edit rng)
  for i, delay in delays {
    invariant moves.size == i and (if i == 0 { span } else { moves[0].span }) == instant
    invariant every move in moves {
      move.line == line.number and move.cue is none and not move.is_press
    }

    invariant every j in 0..i { is_key(moves[j].act, line, utf8_chars(text)[j]) }
    invariant moves.sum(move => move.span.shortest) + span.shortest
      == delays[..i].sum(each => each.shortest)
    invariant moves.sum(move => move.span.longest) + span.longest
      == delays[..i].sum(each => each.longest)

    stroke = Keystroke { key: :char(keys[i]) }
    act: Act = if is_for_shell { :shell_key(stroke) } else { :key(stroke) }
    moves.push(Move { line: line.number, act, span })
    span = delay
  }

  act: Act = if is_for_shell { :shell_enter } else { :enter(text) }
  moves.push(Move { line: line.number, act, span })
  moves
}
