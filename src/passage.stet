// Some rows of the screen, with as much of the rows around them as a result could run on into.
import extra/tui
import ./echo { Echoes, Role }
import ./matching
import ./tags

// Rows are numbered as `Pane.row` does, so they keep their numbers as the screen scrolls.
pub data RowRange { first: Size, end: Size }

pub type Passage {
  pub readonly rows: RowRange,  // All three parts together.
  middle_rows: RowRange,
  above: List<u8> = [],
  middle: List<u8>,
  below: List<u8> = [],
  // The copies of the words that are only an echo, and don't count.
  echoes: List<RowRange> = [],
  prompts: List<RowRange> = [],  // Those that are in the prompt of a typed line.
}

// The screen's rows from `blank_from` down aren't read.
pub fn Passage.around(
  pane: tui.Pane,
  echoes: Echoes,
  middle: RowRange,
  words: [u8],
  blank_from: Size? = none,
) -> Passage {
  top = pane.lines_scrolled
  var passage = Passage { rows: middle, middle_rows: middle, middle: read_rows(pane, middle) }
  while passage.rows.first > top
      and matching.could_end(words, passage.text())
      and is_short(passage.above, words) {
    passage.rows.first -= 1
    passage.above = read_row(pane, passage.rows.first) + passage.above
  }

  while passage.rows.end < top + (blank_from else pane.rows)
      and matching.could_begin(words, passage.text())
      and is_short(passage.below, words) {
    passage.below.append(read_row(pane, passage.rows.end))
    passage.rows.end += 1
  }

  if echoes.is_any_line_typed() and passage.all_copies(words) > 0 {
    passage.find_typed_copies(words, passage.sources(pane, echoes))
  }

  passage
}

// Where a byte of the text is from.
data Source { row: Size, role: Role }

// One for each byte of the text, leaving out its gaps.
fn Passage.sources(self, pane: tui.Pane, echoes: Echoes) -> List<Source> {
  var of_chars = List<Source>(), of_bytes = List<Source>()
  for row in @rows.first..@rows.end {
    for role in echoes.roles_on(pane, row) { of_chars.push(Source { row, role }) }
  }

  for i, char in concat([@above, @middle, @below]).utf8_lossy().char_list() {
    if not char.is_space() { of_bytes.grow_by(char.utf8_size(), of_chars[i]) }
  }

  of_bytes
}

// Notes which copies of the words belong to typed lines.
fn Passage.find_typed_copies(edit self, words: [u8], sources: [Source]) {
  text = @text()
  size = words.count(byte => byte != ' ')
  var rest = sources
  for at, byte in text {
    if text[at..].starts_with(words) {
      roles = rest[..size].map(source => source.role)
      rows = RowRange { first: rest[0].row, end: rest[size - 1].row + 1 }
      if echo.is_echo(roles) { @echoes.push(rows) }
      if roles.all(role => role is :prompt) { @prompts.push(rows) }
    }

    if byte != ' ' { rest = rest[1..] }
  }
}

// Whether the rows below the middle were read, and had nothing on them.
pub fn Passage.is_blank_below(self) -> Bool { not @below.is_empty() and @below.trim().is_empty() }

fn Passage.text(self) -> List<u8> { matching.with_single_gaps(concat([@above, @middle, @below])) }

fn is_short(text: [u8], words: [u8]) -> Bool { matching.with_single_gaps(text).size < words.size }

// How many copies of the words are in the middle, or run into it or across it.
pub fn Passage.copies(self, words: [u8]) -> Int {
  above = matching.with_single_gaps(@above)
  below = matching.with_single_gaps(@below)
  text = concat([above.last_items(words.size - 1), @middle, below.first_items(words.size - 1)])
  matching.copies_in(matching.with_single_gaps(text), words) - @in_middle(@echoes).size
}

pub fn Passage.all_copies(self, words: [u8]) -> Int {
  matching.copies_in(@text(), words) - @echoes.size
}

// The row of the typed line whose prompt has the words, if the middle has them nowhere else.
pub fn Passage.prompt_row(self, words: [u8]) -> Size? {
  prompts = @in_middle(@prompts)
  if prompts.size == @copies(words) { prompts.last()?.first } else { none }
}

fn Passage.in_middle(self, copies: [RowRange]) -> List<RowRange> {
  copies.filter(rows => rows.first < @middle_rows.end and rows.end > @middle_rows.first)
}

pub type Fate = standing | replaced | half_finished

// What has become of the words that a change brought, when it turned `before` into this passage.
// If they've gone while the change itself is still there, it was only a part of a larger one. The
// middle of `now` is all of this passage's rows.
pub fn Passage.fate(self, before: Passage, words: [u8], now: Passage) -> Fate {
  gained = @copies(words) - before.copies(words)
  if now.copies(words) > @all_copies(words) - gained { return :standing }

  // The change is what's left between the start and the end that the two have in common.
  var was = before.middle[..], changed = @middle[..]
  while not was.is_empty() and was.first() == changed.first() {
    was = was[1..]
    changed = changed[1..]
  }

  start = @middle.size - changed.size
  while not was.is_empty() and was.last() == changed.last() {
    was = was[..was.size - 1]
    changed = changed[..changed.size - 1]
  }

  is_kept = now.middle.starts_with(concat([@above, @middle[..start + changed.size]]).trim_end())
    or now.middle.ends_with(concat([@middle[start..], @below]))
  if is_kept { :half_finished } else { :replaced }
}

// All that's on the screen, as it's compared with a result.
pub fn read_screen(pane: tui.Pane) -> List<u8> {
  top = pane.lines_scrolled
  matching.with_single_gaps(read_rows(pane, RowRange { first: top, end: top + pane.rows }))
}

// How many copies of the words this row has to itself.
pub fn copies_on_row(pane: tui.Pane, number: Size, words: [u8]) -> Int {
  matching.copies_in(matching.with_single_gaps(read_row(pane, number)), words)
}

fn read_rows(pane: tui.Pane, rows: RowRange) -> List<u8> {
  var text = List<u8>()
  for number in rows.first..rows.end { text.append(read_row(pane, number)) }
  text
}

fn read_row(pane: tui.Pane, number: Size) -> List<u8> {
  var text = List<u8>()
  for run in pane.row(number) {
    text.extend(matching.with_plain_spaces(tags.blot_out_hidden(run.text)))
  }

  text
}
