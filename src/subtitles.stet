// Reads the narration from its subtitles, in SRT.
import ./speech { Narration, Stretch }

pub table Problem | message: Str {
  no_subtitles    | "expected subtitles, in SRT or WebVTT"
  bad_times       | "expected a pair of times, such as 00:00:01,000 --> 00:00:03,500 (in WebVTT, with dots)"
  backward_times  | "this subtitle ends before it starts"
  out_of_order    | "this subtitle starts before the previous one starts"
}

pub data Mistake { line: Int, problem: Problem }

pub fn parse(text: Str) -> Narration fails Mistake {
  unix_text = text.replace("\r\n", "\n").replace("\r", "\n")
  lines = unix_text.lines()
  var narration = Narration { words: [], end: 0 }, last_start: Int? = none, at = 0
  while at < lines.size {
    if lines[at].is_blank() {
      at += 1
      continue
    }

    if has_identifier(lines[at..]) { at += 1 }
    (start, end) = parse_times(lines[at]) else fail Mistake { line: at + 1, problem: :bad_times }
    if end < start { fail Mistake { line: at + 1, problem: :backward_times } }
    if last_start is some(last) and start < last {
      fail Mistake { line: at + 1, problem: :out_of_order }
    }

    var stretches: List<Stretch> = [Stretch { start, end, text: "" }]
    at += 1
    while not ends_text(lines[at..]) {
      add_line(edit stretches, lines[at])
      at += 1
    }

    narration.words.append(speech.words_of(stretches))
    narration.end = max(narration.end, end * 1000)
    last_start = start
  }

  if last_start is none { fail Mistake { line: 1, problem: :no_subtitles } }
  narration
}

// Whether the times of the subtitle that begins these lines are on its second, however malformed.
fn has_identifier(lines: [Str]) -> Bool {
  [first, second, ..] = lines else return false
  if first.contains("-->") or second.is_blank() { return false }
  second.contains("-->") or not (first.trim()[0].is_digit() and first.has(':'))
}

// Whether a subtitle's text is over where these lines begin. A blank line may be missing.
fn ends_text(lines: [Str]) -> Bool {
  [first, ..] = lines else return true
  is_number = first.trim().parse_digits(10) is not none
  first.is_blank() or is_times(first) or is_number and is_times(lines.get(1) else "")
}

// Tells times, of which one may be malformed, from speech that has an arrow in it.
fn is_times(line: Str) -> Bool {
  (start, end) = cut_times(line) else return false
  parse_time(start) is not none or parse_time(end) is not none
}

// Settings may follow the second time.
fn cut_times(line: Str) -> (Str, Str)? {
  (start, rest) = line.cut_text("-->")
  (start.trim(), (try rest).words().first() else "")
}

fn parse_times(line: Str) -> (Int, Int)? {
  (start, end) = try cut_times(line)
  (try parse_time(start), try parse_time(end))
}

// In milliseconds. With more hours than this, the microseconds wouldn't fit in an Int.
const max_hours = 2_000_000_000

fn parse_time(text: Str) -> Int? {
  (clock, fraction) = text.cut(if text.has(',') { ',' } else { '.' })
  [hours, minutes, seconds] = clock.split(':').list() else return none
  whole = (try hours.parse_digits_max(10, max_hours)) * 3600
    + (try parse_field(minutes, 2, 59)) * 60
    + (try parse_field(seconds, 2, 59))
  whole * 1000 + (try parse_field(try fraction, 3, 999))
}

fn parse_field(text: Str, digits: Int, most: Size) -> Int? {
  if text.size == digits { text.parse_digits_max(10, most) } else { none }
}

fn add_line(edit stretches: List<Stretch>, line: Str) {
  plain = without_overrides(line)
  for i, piece in plain.split('<').list() {
    text = match piece.cut('>') {
      _ if i == 0 => decode(piece)
      (tag, some(rest)) if is_tag(tag) => decode(rest)
      else => "<{decode(piece)}"
    }

    stretches[stretches.size - 1].text.add(text)
  }

  stretches[stretches.size - 1].text.add("\n")
}

// SRT has tags such as {\an8} too.
fn without_overrides(line: Str) -> Text {
  var plain = ""
  for i, piece in line.split_text(`{\`) {
    plain.add(if i == 0 { piece } else { piece.cut('}').1 else piece })
  }

  plain
}

// Whether what's between < and > is a tag, unlike in "x < 5 and y > 3".
fn is_tag(inside: Str) -> Bool {
  inside.get(0) is some('a'..='z' | 'A'..='Z' | '/') or is_timestamp(inside)
}

const time_chars = ascii_set("0123456789:.,")

// It may be malformed.
fn is_timestamp(inside: Str) -> Bool {
  inside.has(':') and inside.skip(0, time_chars) == inside.size
}

fn decode(text: Str) -> Text {
  // The ampersand comes last, so that nothing is decoded twice.
  text.replace("&lt;", "<").replace("&gt;", ">").replace("&nbsp;", "\u{a0}").replace("&amp;", "&")
}
