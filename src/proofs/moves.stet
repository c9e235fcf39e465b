// Lemmas for `spell_out`.
part of moves

proof fn one_more_line(before: [Move], moves: [Move], lines: [Line], count: Int) {
  require 0 <= count < lines.size and before.size == first_move(lines, count)
  require spells_lines(before, lines, count) and moves.starts_with(before)
  require spells_line(moves[before.size..], lines[count], count == 0)

  claim moves.size == first_move(lines, count + 1) and spells_lines(moves, lines, count + 1)
}
