import ./demos { moves_of }
import ./fake_shell { run_of }

fn timeline_of(text: Str) -> Timeline { lay_out(moves_of(text), run_of(text)) }

// The scenes of the moves that are picked.
fn scenes_of(text: Str, is_picked: fn(Act) -> Bool) -> List<Scene> {
  :scenes(scenes) = timeline_of(text) else panic("a cue was missed")
  var picked = List<Scene>()
  for i, move in moves_of(text) {
    if is_picked(move.act) { picked.push(scenes[i]) }
  }

  picked
}

fn holds_of(text: Str) -> List<Int> {
  scenes_of(text, act => act is :hold).map(scene => scene.end - scene.start)
}

test "a long wait is shortened evenly, and a short one isn't" {
  [short, long] = scenes_of(
    "run sleep 500; say A; sleep 30000; say half; sleep 30000; say B\ncue 20 A\ncue 26 B",
    act => act is :result(_),
  ) else panic("there are two results")

  expect (short.start, short.end, short.shortened_from) == (19_500_000, 20_000_000, none)
  expect long.shortened_from == 60_000_000
  expect long.shots.map(shot => shot.at) == [23_000_000, 26_000_000]
}

test "however much a wait is shortened, output that came later isn't in its first frame" {
  clip = Clip {
    act: :prompt,
    delay: 0,
    length: 60_000_000,
    pieces: [run.Piece { at: 30, bytes: [] }],
  }

  expect scene_for(Move { line: 1, act: :prompt }, clip, 0, 800_000).shots[0].at == 20_000
}

test "a wait isn't shortened so far that its mark would only flash" {
  :refused([miss], []) = timeline_of("run say A; sleep 5000; say B\ncue 10 A\ncue 10.799 B")
    else panic("one cue is missed")
  expect miss.least == 800_000
}

test "a result is held until the narrator reaches the next, for a reading pause at most" {
  expect holds_of("run say A|B\ncue 10 A\ncue 18 B") == [8_000_000, 0]
  expect holds_of("run say A; sleep 1000; say B\ncue 10 A\ncue 13 B") == [2_000_000, 0]
  expect timeline_of("run say A|B\ncue 10 A\ncue 18.001 B") is :refused([_], [])
}

test "a hold doesn't add to the reading pause on the same screen" {
  expect holds_of("run say A\ncue 10 A\nend 18") == [0]
  expect timeline_of("run say A\ncue 10 A\nend 18.001") is :refused([_], [])
}

test "a cued result that would vanish is held long enough to read" {
  command = "size 40x3\nrun say {each("A|1|2|3", "A^[2J")}"
  expect holds_of("{command}\ncue 10 A") == [1_500_000]
  expect holds_of("{command}\ncue 10 A\nend 11.6") == [800_000]
  expect holds_of("{command}\nwait A") == [0]
}

test "an old copy doesn't stand in for a vanishing result, but one that's drawn again does" {
  expect holds_of("run put A; sleep 99; put ^[G^[K\ncue 10 A") == [1_500_000]
  expect holds_of("run put A; sleep 99; put ^[A^[2K^[B\ncue 10 A") == [0]
  expect holds_of("run put A; sleep 99; put ^[2JA\ncue 10 A") == [0]
}

test "a vanishing result is held for the shortest pause or a frame, or else there's no take" {
  (reading, least) = each(("0.8..8", 800), ("0..8", 20), ("0.005..8", 20), ("0..0.01", 10))
  text = "run say A^[2J; sleep 100; say B\nreading {reading}\ncue 10 A\ncue 10."
  expect holds_of("{text}{least + 100} B") == [least * 1000, 0]
  expect timeline_of("{text}{least + 99} B") is :refused([_], [])
}

test "a burst doesn't change how long a wait is, or whether a result has to be held" {
  expect holds_of("run say A; sleep 15; say more; sleep 985; say B\ncue 10 A\ncue 13 B")
    == [2_000_000, 0]

  // Here the burst scrolls the command away, which has the result's text too.
  expect holds_of("size 40x3\nrun say A; sleep 5; say more; sleep 99\ncue 10 A") == [0]
}
