// Reads a script: a line for each command, result or setting. README.md describes the format.
import unicode
import extra/tui
import ./speech
import ./timecode { Micros, max_micros, second }

// The narrowest screen still has room for the mark on a shortened wait.
pub type Columns = Int where 40 <= it <= 500
pub type Rows = Int where 2 <= it <= 200
pub type WordsPerMinute = Int where 1 <= it <= 1000

pub data Typing { slowest: WordsPerMinute, fastest: WordsPerMinute } where slowest < fastest
pub data Reading { shortest: Micros, longest: Micros } where shortest <= longest

// The settings that a script can change between its lines.
pub data Limits {
  typing: Typing = Typing { slowest: 45, fastest: 130 },
  reading: Reading = Reading { shortest: 800_000, longest: 8 * second },
  timeout: Micros = 60 * second,
}

pub type Action =
  | run(Text)                        // Types a command at the shell's prompt.
  | answer(Text)                     // Types a line into the running command.
  | press(tui.Keystroke)             // Presses one key in the running command.
  | await(text: Text, cue: Micros?)  // Waits for a result.

pub data Line { number: Int, action: Action, limits: Limits }

// When the take ends.
pub data End { line: Int, at: Micros? }

pub data Script {
  columns: Columns = 80,
  rows: Rows = 24,
  seed: Int = 1,
  lines: List<Line> = [],
  end: End? = none,
  limits: Limits = Limits {},  // Those in force below the last line, for the closing pause.
}

pub type Keys = List<Text> where it.size >= 1
pub type Nth = Int where it >= 1
pub type Shift = Int where -max_micros <= it <= max_micros

pub type Time =
  | plain(Micros)
  | phrase(keys: Keys, nth: Nth?, shift: Shift)  // When the narrator begins to say these words.
  | narration(shift: Shift)                      // When the narration ends.

// The time of a `cue` or of the `end`, and how the script writes it.
pub data Cue { line: Int, time: Time, written: Text }

// A script as it's read. Its times are only in `cues` until they've been placed and written in, but
// it can be performed without them.
pub data Draft { script: Script, cues: List<Cue> }

pub table Problem | message: Str {
  unknown_word    | "expected run, type, press, wait, cue, end, typing, reading, timeout, size or seed"
  no_text         | "some text has to follow"
  control_char    | "a tab or another control character can't be typed or awaited, so use press"
  bad_key         | "expected a key, such as q, enter, down or ctrl+c"
  bad_time        | "expected a time of at most 100 hours, such as 12.5 or 1:02.500"
  bad_phrase      | `expected a phrase in quotes, perhaps with a place from 1, as in: "ship it"#2`
  no_words        | "a phrase needs a word"
  bad_shift       | "expected + or - and a time of at most 100 hours, as in +0.5"
  only_for_end    | "only end can take narration as its time"
  bad_typing      | "expected a slower and a faster speed from 1 to 1000, as in: typing 45..130 wpm"
  bad_reading     | "expected the shortest and the longest pause, as in: reading 0.8..8s"
  bad_size        | "expected 40 to 500 columns and 2 to 200 rows, as in: size 80x24"
  bad_seed        | "expected a whole number"
  too_late        | "size and seed have to come before the first run"
  nothing_to_run  | "a run has to come first"
  after_end       | "nothing can follow end"
}

pub data Mistake { line: Int, problem: Problem }

// Cues that are out of order are left for placing, which names them all.
pub fn parse(text: Str) -> Draft fails Mistake {
  var reader = Reader {}
  for index, line in text.trim_prefix("\u{feff}").lines() {
    content = line.trim()
    if content.is_empty() or content.starts_with("#") { continue }
    reader.read(index + 1, content) catch problem { fail Mistake { line: index + 1, problem } }
  }

  if reader.script.lines.is_empty() { fail Mistake { line: 1, problem: :nothing_to_run } }
  Draft { script: reader.script, cues: reader.cues }
}

type Reader { script: Script = Script {}, cues: List<Cue> = [] }

fn Reader.read(edit self, number: Int, content: Str) fails Problem {
  if @script.end is not none { fail Problem.after_end }
  (word, rest) = first_word(content)
  if word is "size" | "seed" and not @script.lines.is_empty() { fail Problem.too_late }
  match word {
    "run" => @add(number, :run(plain_text(rest)))
    // Unlike `rest`, this keeps the text's indentation.
    "type" => @add(number, :answer(plain_text(content.cut(' ').1 else "")))
    "press" => @add(number, :press(parse_key(rest) else fail Problem.bad_key))
    "wait" => @add(number, :await(result_text(rest), none))
    "cue" => {
      (time, text) = cut_time(rest)
      if time.starts_with("narration") { fail Problem.only_for_end }
      @add_cue(number, time)
      @add(number, :await(result_text(text), none))
    }
    "end" => {
      @add_cue(number, rest)
      @script.end = End { line: number, at: none }
    }
    "typing" => @script.limits.typing = parse_typing(rest) else fail Problem.bad_typing
    "reading" => @script.limits.reading = parse_reading(rest) else fail Problem.bad_reading
    "timeout" => @script.limits.timeout = timecode.parse(rest) else fail Problem.bad_time
    "size" => {
      (columns, rows) = parse_size(rest) else fail Problem.bad_size
      @script.columns = columns
      @script.rows = rows
    }
    "seed" => @script.seed = rest.to_int() else fail Problem.bad_seed
    else => fail Problem.unknown_word
  }
}

fn Reader.add(edit self, number: Int, take action: Action) fails Problem {
  if @script.lines.is_empty() and action is not :run(_) { fail Problem.nothing_to_run }
  @script.lines.push(Line { number, action, limits: @script.limits })
}

fn Reader.add_cue(edit self, line: Int, written: Str) fails Problem {
  @cues.push(Cue { line, time: parse_time(written), written })
}

fn is_spoken(time: Str) -> Bool { time.starts_with("\"") or time.starts_with("narration") }

// Splits what follows `cue` into its time and its text. A phrase may have spaces in it.
fn cut_time(text: Str) -> (Str, Str) {
  phrase_size = text.strip_prefix("\"")?.find('"') else return first_word(text)
  (suffix, rest) = first_word(text[phrase_size + 2..])
  (text[..phrase_size + 2 + suffix.size], rest)
}

fn parse_time(text: Str) -> Time fails Problem {
  if not is_spoken(text) {
    return :plain(timecode.parse(text) else fail Problem.bad_time)
  }

  if text.strip_prefix("narration") is some(shift) { return :narration(parse_shift(shift)) }

  (phrase, some(suffix)) = text[1..].cut('"') else fail Problem.bad_phrase
  keys = Keys.of(speech.keys_of(phrase)) else fail Problem.no_words
  sign = suffix.find_in(signs) else suffix.size
  (pick, shift) = (suffix[..sign], suffix[sign..])
  if pick.is_empty() { return :phrase(keys, none, parse_shift(shift)) }
  digits = pick.strip_prefix("#") else fail Problem.bad_phrase
  nth = Nth.of(digits.parse_digits(10) else fail Problem.bad_phrase) else fail Problem.bad_phrase
  :phrase(keys, nth, parse_shift(shift))
}

const signs = ascii_set("+-")

fn parse_shift(text: Str) -> Shift fails Problem {
  if text.is_empty() { return 0 }
  if not signs.has(text[0]) { fail Problem.bad_shift }
  length = timecode.parse(text[1..]) else fail Problem.bad_shift
  if text[0] == '-' { -length } else { length }
}

fn first_word(text: Str) -> (Str, Str) {
  (word, rest) = text.cut(' ')
  (word, (rest else "").trim())
}

fn plain_text(text: Str) -> Text fails Problem {
  if unicode.trim(text).is_empty() { fail Problem.no_text }
  if text.char_list().any(key => Int(key) is 0..=0x1f | 0x7f..=0x9f) { fail Problem.control_char }
  text
}

fn result_text(text: Str) -> Text fails Problem {
  if unicode.trim(without_direction_marks(text)).is_empty() { fail Problem.no_text }
  plain_text(text)
}

// Unicode's direction marks, embeddings, overrides and isolates. The screen keeps none of them.
pub fn is_direction_mark(char: Char) -> Bool {
  Int(char) is 0x61c | 0x200e | 0x200f | 0x202a..=0x202e | 0x2066..=0x2069
}

pub fn without_direction_marks(text: Str) -> Text {
  unicode.split_where(text, is_direction_mark).join("")
}

// Some keys have a name, but a terminal sends nothing for them.
fn parse_key(name: Str) -> tui.Keystroke? {
  stroke = try tui.Keystroke.read(name)
  sent = tui.Pane.new(1, 1, 0).encode_event(:key(stroke.key, stroke.mods), 0, 0)
  if sent.is_empty() { none } else { stroke }
}

fn parse_typing(text: Str) -> Typing? {
  (low, high) = text.trim_suffix("wpm").cut_text("..")
  slowest = try WordsPerMinute.of(try low.trim().to_int())
  fastest = try WordsPerMinute.of(try (try high).trim().to_int())
  if slowest < fastest { Typing { slowest, fastest } } else { none }
}

fn parse_reading(text: Str) -> Reading? {
  (low, high) = text.cut_text("..")
  shortest = try timecode.parse(low.trim())
  longest = try timecode.parse((try high).trim())
  if shortest <= longest { Reading { shortest, longest } } else { none }
}

fn parse_size(text: Str) -> (Columns, Rows)? {
  (columns, rows) = text.cut('x')
  (try Columns.of(try columns.to_int()), try Rows.of(try (try rows).to_int()))
}
