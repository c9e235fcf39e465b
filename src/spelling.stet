// What `spell_out` claims: the moves that each line of a script stands for, with its cue and
// limits.
part of moves

// How many moves a line has: a key for each character, and those around them.
pub spec fn move_count(line: Line) -> Int {
  claim result >= 2

  match line.action {
    :run(text) => utf8_chars(text).size + 3
    :answer(text) => utf8_chars(text).size + 2
    :press(_) | :await(_, _) => 2
  }
}

// Where the moves of the line at this index begin.
pub spec fn first_move(lines: [Line], index: Int) -> Int {
  claim result >= 0

  lines.first_items(max(index, 0)).sum(line => move_count(line))
}

spec fn has_limits_of(span: Span, reading: Reading) -> Bool {
  span.shortest == reading.shortest and span.longest == reading.longest
}

spec fn is_pause(move: Move, line: Line, is_opening: Bool) -> Bool {
  reading = line.limits.reading
  move.act is :pause
    and move.line == line.number
    and move.cue is none
    and move.span.shortest == reading.shortest
    and move.span.longest == if is_opening { timecode.max_micros } else { reading.longest }
}

spec fn is_key(act: Act, line: Line, code: Int) -> Bool {
  stroke = match act {
    :shell_key(stroke) if line.action is :run(_) => stroke
    :key(stroke) if line.action is :answer(_) => stroke
    else => return false
  }

  stroke.key is :char(key) and Int(u32(key)) == code and stroke.mods == :plain
}

// Whether these moves type the text and Enter, at the line's speeds.
pub spec fn is_typing(keys: [Move], line: Line, text: Str) -> Bool {
  codes = utf8_chars(text)
  keys.size == codes.size + 1
    and keys[0].span.longest == 0
    and (every key in keys {
      key.line == line.number and key.cue is none and not key.is_press
    })
    and (every i in 0..codes.size { is_key(keys[i].act, line, codes[i]) })
    and if line.action is :run(_) {
      keys[codes.size].act is :shell_enter
    } else {
      keys[codes.size].act is :enter(typed) and typed == text
    }
    and has_speeds_of(keys, line.limits.typing)
}

// The keys can go as fast and as slowly as allowed, to a microsecond a key, and no more so.
spec fn has_speeds_of(keys: [Move], typing: Typing) -> Bool {
  count = keys.size - 1
  least = keys.sum(key => key.span.shortest)
  most = keys.sum(key => key.span.longest)
  (least - count) * typing.fastest * 5 <= count * 60_000_000 <= least * typing.fastest * 5
    and most * typing.slowest * 5 <= count * 60_000_000 <= (most + count) * typing.slowest * 5
}

pub spec fn spells_line(moves: [Move], line: Line, is_first: Bool) -> Bool {
  moves.size == move_count(line) and match line.action {
    :run(text) => moves[0].act is :prompt
      and moves[0].cue is none
      and is_pause(moves[1], line, is_first)
      and is_typing(moves[2..], line, text)
    :answer(text) => is_pause(moves[0], line, false) and is_typing(moves[1..], line, text)
    :press(stroke) => is_pause(moves[0], line, false)
      and moves[1].act is :key(pressed)
      and pressed == stroke
      and moves[1].is_press
      and moves[1].span.longest == 0
      and moves[1].cue is none
    :await(text, cue) => moves[0].act is :result(awaited)
      and awaited == text
      and moves[0].cue == cue
      and moves[0].line == line.number
      and moves[0].timeout == line.limits.timeout
      and moves[1].act is :hold
      and moves[1].cue is none
      and has_limits_of(moves[1].span, line.limits.reading)
  }
}

// Whether the moves begin with those of the first `count` lines, in order.
pub spec fn spells_lines(moves: [Move], lines: [Line], count: Int) -> Bool {
  count <= lines.size and every i in 0..count {
    first_move(lines, i) <= first_move(lines, i + 1) <= moves.size
      and spells_line(moves[first_move(lines, i)..first_move(lines, i + 1)], lines[i], i == 0)
  }
}

// After its lines, a demo waits for the prompt, and pauses until the narration ends.
pub spec fn spells(moves: [Move], script: Script) -> Bool {
  end = first_move(script.lines, script.lines.size)
  moves.size == end + 2
    and spells_lines(moves, script.lines, script.lines.size)
    and moves[end].act is :prompt
    and moves[end].cue is none
    and moves[end + 1].act is :pause
    and has_limits_of(moves[end + 1].span, script.limits.reading)
    and moves[end + 1].cue == script.end?.at
    and if script.end is some(last) { moves[end + 1].line == last.line } else { true }
}
