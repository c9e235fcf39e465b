// Reads the narration from its subtitles, in SRT or WebVTT.
import ./speech { Narration, Stretch }

pub table Problem | message: Str {
  no_subtitles    | "expected subtitles, in SRT or WebVTT"
  bad_times       | "expected a pair of times, such as 00:00:01,000 --> 00:00:03,500 (in WebVTT, with dots)"
  backward_times  | "this subtitle ends before it starts"
  out_of_order    | "this subtitle starts before the previous one starts"
  bad_timestamp   | "expected a timestamp, such as <00:04.200>"
  stray_timestamp | "a timestamp here is outside its subtitle, or before the previous one"
}

pub data Mistake { line: Int, problem: Problem }

type Format = srt | webvtt

pub fn parse(text: Str) -> Narration fails Mistake {
  unix_text = text.replace("\r\n", "\n").replace("\r", "\n")
  lines = unix_text.lines()
  header = lines.first_where(line => not line.is_blank()) else ""
  format: Format = if header.words().first() is some("WEBVTT") { :webvtt } else { :srt }
  var narration = Narration { words: [], end: 0 }, last_start: Int? = none, at = 0
  while at < lines.size {
    if lines[at].is_blank() {
      at += 1
      continue
    }

    if format is :webvtt and is_aside(lines[at]) {
      at += aside_size(lines[at..])
      continue
    }

    if has_identifier(lines[at..]) { at += 1 }
    (start, end) = parse_times(lines[at], format)
      else fail Mistake { line: at + 1, problem: :bad_times }
    if end < start { fail Mistake { line: at + 1, problem: :backward_times } }
    if last_start is some(last) and start < last {
      fail Mistake { line: at + 1, problem: :out_of_order }
    }

    var stretches: List<Stretch> = [Stretch { start, end, text: "" }]
    at += 1
    while not ends_text(lines[at..], format) {
      add_line(edit stretches, lines[at], format) catch problem {
        fail Mistake { line: at + 1, problem }
      }

      at += 1
    }

    narration.words.append(speech.timed_words(stretches))
    narration.end = max(narration.end, end * 1000)
    last_start = start
  }

  if last_start is none { fail Mistake { line: 1, problem: :no_subtitles } }
  narration
}

// Whether the times of the subtitle that begins these lines are on its second, however malformed.
fn has_identifier(lines: [Str]) -> Bool {
  [first, second, ..] = lines else return false
  if first.contains("-->") or second.is_blank() { return false }
  second.contains("-->") or not (first.trim()[0].is_digit() and first.has(':'))
}

// Whether a subtitle's text is over where these lines begin. A blank line may be missing.
fn ends_text(lines: [Str], format: Format) -> Bool {
  if ends_block(lines, format) or is_times(lines[0], format) { return true }
  is_number = lines[0].trim().parse_digits(10) is not none
  format is :srt and is_number and is_times(lines.get(1) else "", format)
}

// Whether these lines begin with a blank one. In WebVTT a line of spaces may be a part of a text,
// as it is in automatic captions, so it only counts if something new follows it.
fn ends_block(lines: [Str], format: Format) -> Bool {
  [first, ..] = lines else return true
  if not first.is_blank() { return false }
  format is :srt
    or first.is_empty()
    or is_aside(lines.get(1) else "")
    or lines[1..].first_items(2).any(line => line.contains("->"))
}

// Whether this line begins a block of WebVTT that isn't a subtitle.
fn is_aside(line: Str) -> Bool {
  line.words().first() is some("WEBVTT" | "NOTE") or line.trim() is "STYLE" | "REGION"
}

// How many of these lines are in the aside that begins them. Only a note can have times in it.
fn aside_size(lines: [Str]) -> Int {
  is_note = lines[0].words().first() is some("NOTE")
  for i in 1..lines.size {
    if ends_block(lines[i..], :webvtt) or not is_note and lines[i].contains("-->") { return i }
  }

  lines.size
}

// Tells times, of which one may be malformed, from speech that has an arrow in it.
fn is_times(line: Str, format: Format) -> Bool {
  (start, end) = cut_times(line) else return false
  parse_time(start, format) is not none or parse_time(end, format) is not none
}

// Settings may follow the second time.
fn cut_times(line: Str) -> (Str, Str)? {
  (start, rest) = line.cut_text("-->")
  (start.trim(), (try rest).words().first() else "")
}

fn parse_times(line: Str, format: Format) -> (Int, Int)? {
  (start, end) = try cut_times(line)
  (try parse_time(start, format), try parse_time(end, format))
}

// With many more hours than this, the microseconds wouldn't fit in an Int.
const max_hours = 2_000_000_000

// In milliseconds. SRT needs its hours, so that WebVTT that has lost its header isn't taken for it.
fn parse_time(text: Str, format: Format) -> Int? {
  (clock, fraction) = text.cut(if format is :srt and text.has(',') { ',' } else { '.' })
  (hours, minutes, seconds) = match clock.split(':').list() {
    [hh, mm, ss] => (try hh.parse_digits_max(10, max_hours), mm, ss)
    [mm, ss] if format is :webvtt => (0, mm, ss)
    else => return none
  }

  whole = hours * 3600 + (try parse_field(minutes, 2, 59)) * 60 + (try parse_field(seconds, 2, 59))
  whole * 1000 + (try parse_field(try fraction, 3, 999))
}

fn parse_field(text: Str, digits: Int, most: Size) -> Int? {
  if text.size == digits { text.parse_digits_max(10, most) } else { none }
}

// The last stretch is the one that's being read, and ends with the subtitle.
fn add_line(edit stretches: List<Stretch>, line: Str, format: Format) fails Problem {
  plain: Text = if format is :srt { without_overrides(line) } else { line }
  for i, piece in "{plain}\n".split('<').list() {
    text = match piece.cut('>') {
      _ if i == 0 => decode(piece)
      (tag, some(rest)) if is_tag(tag) => {
        if format is :webvtt and is_timestamp(tag) { cut_stretch(edit stretches, tag) }
        if is_line_break(tag) { "\n{decode(rest)}" } else { decode(rest) }
      }
      else => "<{decode(piece)}"
    }

    stretches[stretches.size - 1].text.add(text)
  }
}

fn cut_stretch(edit stretches: List<Stretch>, timestamp: Str) fails Problem {
  at = parse_time(timestamp, :webvtt) else fail Problem.bad_timestamp
  Stretch { start, end, text } = stretches.pop() else panic("a subtitle has a stretch")
  if not start <= at <= end { fail Problem.stray_timestamp }
  stretches.push(Stretch { start, end: at, text })
  stretches.push(Stretch { start: at, end, text: "" })
}

// SRT has tags such as {\an8} too.
fn without_overrides(line: Str) -> Text {
  var plain = ""
  for i, piece in line.split_text(`{\`) {
    plain.add(if i == 0 { piece } else { piece.cut('}').1 else piece })
  }

  plain
}

// Whether what's between < and > is a tag, unlike in "x < 5 and y > 3".
fn is_tag(inside: Str) -> Bool {
  inside.get(0) is some('a'..='z' | 'A'..='Z' | '/') or is_timestamp(inside)
}

const time_chars = ascii_set("0123456789:.,")

// It may be malformed.
fn is_timestamp(inside: Str) -> Bool {
  inside.has(':') and inside.skip(0, time_chars) == inside.size
}

fn is_line_break(tag: Str) -> Bool { tag.trim_suffix("/").trim().equals_no_case_ascii("br") }

fn decode(text: Str) -> Text {
  var plain = ""
  for i, piece in text.split('&').list() {
    match piece.cut(';') {
      _ if i == 0 => plain.add(piece)
      (name, some(rest)) if entity(name) is some(char) => plain.add("{char}{rest}")
      else => plain.add("&{piece}")
    }
  }

  plain
}

fn entity(name: Str) -> Char? {
  number = name.strip_prefix("#") else return named_entity(name)
  is_hex = number.get(0) is some('x' | 'X')
  code = try if is_hex { number[1..].parse_digits(16) } else { number.parse_digits(10) }
  Char.of(try u32.of(code))
}

table named_entity(name: Str) -> Char? {
  "amp"  => '&'
  "lt"   => '<'
  "gt"   => '>'
  "quot" => '"'
  "apos" => '\''
  "nbsp" => '\u{a0}'
  "lrm"  => '\u{200e}'
  "rlm"  => '\u{200f}'
  else   => none
}
