const usual = Typing { slowest: 40, fastest: 120 }

fn typed(line: Str, seed: Int) -> List<Span> {
  var rng = random.new(seed)
  delays(line.char_list(), usual, edit rng)
}

test "a seed repeats its rhythm, and another seed has another" {
  expect typed("git status", 1) == typed("git status", 1)
  expect typed("git status", 1) != typed("git status", 2)
}

test "a line's limits are those of the script, and its natural speed is halfway" {
  spans = typed("git status", each(1..20))
  expect spans.sum(span => span.shortest) == 1 * second
  expect spans.sum(span => span.natural) == 1_500_000
  expect spans.sum(span => span.longest) == 3 * second
}

test "the keys are uneven, but none is a blur or a stall" {
  times =
    typed("docker run --rm -p 8080:80 Acme/shop:latest", each(1..20)).map(span => span.natural)
  quickest = times.min() else 0
  slowest = times.max() else 0
  expect 30_000 <= quickest and 2 * quickest < slowest and slowest <= 700_000
}

test "the closest limits still leave a speed" {
  slowest = each(1, 7, 201, 999)
  var rng = random.new(1)
  expect delays(['l', 's'], Typing { slowest, fastest: slowest + 1 }, edit rng).size == 2
}
