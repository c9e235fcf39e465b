// Times as a script writes them, and as messages show them. The program counts in whole
// microseconds, so that meeting a cue is an exact matter.

pub const second = 1_000_000
pub const max_micros = 100 * 3600 * second

// A length of time, or a time since the narration began.
pub type Micros = Int where 0 <= it <= max_micros

// How long something may take, and how long it takes when there's no reason to hurry or to linger.
pub data Span { shortest: Int, natural: Int, longest: Int }
  where 0 <= shortest <= natural <= longest

// Reads seconds, as in 2, 2.5 or 2.5s, or a place on a timeline, as in 1:02.5 or 1:00:02.5.
pub fn parse(text: Str) -> Micros? {
  (whole, fraction) = text.trim_suffix("s").cut('.')
  fields = whole.split(':').list()
  if fields.size > 3 { return none }

  var total: Micros = 0
  for index, field in fields {
    count = try Micros.of(try field.parse_digits(10))
    if index > 0 and (field.size != 2 or count >= 60) { return none }
    total = try Micros.of(total * 60 + count * second)
  }

  digits = fraction else return total
  if not 1 <= digits.size <= 3 { return none }
  milliseconds = try digits.pad_end(3, '0').parse_digits(10)
  Micros.of(total + Int(milliseconds) * 1000)
}

// A place on the timeline, such as 1:02.500.
pub fn place(micros: Int) -> Text {
  milliseconds = micros / 1000
  "{milliseconds / 60_000}:{(milliseconds / 1000 % 60).zero_pad(2)}.{(milliseconds % 1000).zero_pad(3)}"
}

// A length such as 1.25s. It's rounded up to a millisecond, so that a cue that's moved by this much
// has moved far enough.
pub fn length(micros: Int) -> Text {
  milliseconds = micros.ceil_div(1000)
  "{F64(milliseconds) / 1000.0}s"
}
