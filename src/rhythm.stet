// Humanlike typing: how long the typist takes after each key.
import random
import ./script { Typing }
import ./shares
import ./timecode { Span, second }

// A typing test counts five keys as a word, so this is a key's time at one word a minute.
const key_time_at_one_wpm = 60 * second / 5

// Returns the delay after each character of a line, the last of which comes before Enter. The
// delays keep their proportions at every speed, so a line that's hurried has the same rhythm.
pub fn delays(line: [Char], typing: Typing, edit rng: random.Rng) -> List<Span> {
  claim result.size == line.size

  // With every delay at its shortest the line isn't too fast, and at its longest it isn't too slow.
  claim line.size * 60_000_000 <= result.sum(delay => delay.shortest) * typing.fastest * 5
  claim line.size * 60_000_000 >= result.sum(delay => delay.longest) * typing.slowest * 5

  // No speed that's allowed is given up, beyond a microsecond a key, as that could cost a cue.
  claim line.size * 60_000_000
    >= (result.sum(delay => delay.shortest) - line.size) * typing.fastest * 5
  claim line.size * 60_000_000
    <= (result.sum(delay => delay.longest) + line.size) * typing.slowest * 5

  fast = key_time_at_one_wpm.ceil_div(typing.fastest)
  slow = key_time_at_one_wpm / typing.slowest
  easy = (key_time_at_one_wpm * 2 / (typing.slowest + typing.fastest)).clamp(fast, slow)
  efforts = efforts_for(line, edit rng)
  least = shares.divide(line.size * fast, efforts)
  to_easy = shares.divide(line.size * (easy - fast), efforts)
  to_slow = shares.divide(line.size * (slow - easy), efforts)

  var spans = List<Span>()
  for i in 0..line.size {
    invariant spans.sum(delay => delay.shortest) == least[..i].sum()
    invariant spans.sum(delay => delay.longest)
      == least[..i].sum() + to_easy[..i].sum() + to_slow[..i].sum()

    natural = least[i] + to_easy[i]
    spans.push(Span { shortest: least[i], natural, longest: natural + to_slow[i] })
  }

  spans
}

// The relative time from each key to the next.
fn efforts_for(line: [Char], edit rng: random.Rng) -> List<Int> {
  claim result.size == line.size
  claim every effort in result { effort >= 1 }

  var efforts = List<Int>()
  for i, key in line {
    // The sum of two draws is more often near the middle, as a typist's timing is.
    jitter = 50 + rng.below(51) + rng.below(51)
    hesitation = if key == ' ' and rng.below(4) == 0 { 150 } else { 0 }
    efforts.push((reach(key, line.get(i + 1)) + hesitation) * jitter)
  }

  efforts
}

// How hard it is to get from one key to the next, where `next` is none for Enter.
fn reach(key: Char, next: Char?) -> Int {
  claim result >= 1

  to = next else return 260  // A typist looks over the line before sending it.
  if to == key { return 70 }
  if key == ' ' { return 150 }
  match to {
    'a'..='z' => if is_left_hand(key) == is_left_hand(to) { 105 } else { 80 }
    ' ' => 85
    '0'..='9' | '-' | '.' | ',' | '/' => 140
    else => 185  // These need Shift, or a long stretch.
  }
}

fn is_left_hand(key: Char) -> Bool { "qwertasdfgzxcvb".chars.has(key) }
