import ./demos { moves_of }

fn letter(key: Char) -> Keystroke { Keystroke { key: :char(key) } }

test "a script is spelled out in order" {
  moves = moves_of("run ls\ncue 5 Sure?\ntype y\npress q\nrun w\nend 20")
  expect moves.map(move => (move.line, move.act, move.cue)) == [
    (1, :prompt, none),
    (1, :pause, none),
    (1, :shell_key(letter('l')), none),
    (1, :shell_key(letter('s')), none),
    (1, :shell_enter, none),
    (2, :result("Sure?"), 5_000_000),
    (2, :hold, none),
    (3, :pause, none),
    (3, :key(letter('y')), none),
    (3, :enter("y"), none),
    (4, :pause, none),
    (4, :key(letter('q')), none),
    (1, :prompt, none),
    (5, :pause, none),
    (5, :shell_key(letter('w')), none),
    (5, :shell_enter, none),
    (5, :prompt, none),
    (6, :pause, 20_000_000),
  ]
}

test "each pause has the limits that are in force where it ends" {
  moves = moves_of("reading 1..2\nrun a\nrun b\nreading 3..4\nrun c\nreading 0..1")
  expect moves.filter(move => move.act is :pause).map(move => move.span) == [
    Span { shortest: 1_000_000, natural: 1_500_000, longest: timecode.max_micros },
    Span { shortest: 1_000_000, natural: 1_500_000, longest: 2_000_000 },
    Span { shortest: 3_000_000, natural: 3_000_000, longest: 4_000_000 },
    Span { shortest: 0, natural: 1_000_000, longest: 1_000_000 },
  ]
}

test "a command keeps its timeout when the next one gets another" {
  moves = moves_of("timeout 300\nrun a\ntimeout 2\nrun b")
  expect moves.filter(move => move.act is :prompt).map(move => move.timeout)
    == [60_000_000, 300_000_000, 2_000_000]
}

fn spans_of_last_command(text: Str) -> List<Span> {
  moves_of(text).last_items(6).map(move => move.span)
}

test "a line's rhythm depends on the seed, and not on the text above it" {
  original = spans_of_last_command("run a\nrun make")
  expect spans_of_last_command("run another\n# A note.\nwait b\nrun make") == original
  expect spans_of_last_command("seed 2\nrun a\nrun make") != original
}
