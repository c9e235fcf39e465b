// Tells the echo of a typed line from what a command itself shows. An echo is known in three ways,
// each of which takes over where the one before it stops:
//
// 1. By when it comes. Output that repeats the keys in `expected` is their first echo. That's all
//    there is to go by as it arrives, and some of it may come after Enter.
// 2. By a tag. The watcher puts `typed_tag` on each cell of that first echo. So it's still known
//    once it has been shifted or scrolled, or is left over in a message of the program's own.
// 3. By its place. A cell loses its tag when it's drawn again, as line editors often do. So at
//    Enter the line is looked for on the screen, and kept in `places`.
//
// The last two give each cell a Role, and those decide whether a copy of a result is an echo. The
// shell's own line needs none of this. No result may include it, so it just gets `hiding_tag`.
import unicode
import extra/tui
import ./matching
import ./script
import ./tags
import ./transcript { Transcript }

pub type Echoes {
  expected: Deque<u8> = Deque(),  // The typed bytes that are still to be echoed, without spaces.
  before_typing: tui.Pane? = none,  // The screen as a line was begun, until Enter.
  places: Map<Size, List<Place>> = Map(),  // By their rows.
  lines: Set<Text> = Set(),  // All that have been typed.
}

pub fn Echoes.new() -> Echoes { Echoes {} }

// One row of a typed line, and what's to its left. Each has a text for every column.
data Place { prompt: List<Text>, typed: List<Text> }

// One column of the screen. The second column of a wide character has no text.
data Cell { text: Text = " ", is_typed: Bool = false, style: tui.Style = tui.Style {} }

fn cells_of(runs: [tui.Run]) -> List<Cell> {
  var cells = List<Cell>()
  for run in runs {
    for character in unicode.graphemes(matching.with_plain_spaces(run.text)) {
      text = tags.without_tags(character)
      is_typed = character.contains(tags.typed_tag)
      cells.push(Cell { text, is_typed, style: run.style })
      if tui.display_width(text) > 1 { cells.push(Cell { text: "", style: run.style }) }
    }
  }

  cells
}

pub fn Echoes.is_typing(self) -> Bool { @before_typing is not none }

pub fn Echoes.begin_line(edit self, take pane: tui.Pane) {
  @before_typing = pane
  @expected.clear()
}

pub fn Echoes.expect_keys(edit self, typed: [u8]) {
  for byte in typed {
    if byte != ' ' { @expected.push_back(byte) }
  }
}

// Returns whether this byte of a command's output is the next of an echo. Any other text ends the
// echo, and so does the echo of Enter.
pub fn Echoes.take_expected(edit self, byte: u8) -> Bool {
  if byte == '\n' and not @is_typing() { @expected.clear() }
  if not matching.is_visible(byte) { return false }
  if @expected.pop_front() == byte { return true }
  @expected.clear()
  false
}

// The next command draws a screen of its own.
pub fn Echoes.forget(edit self) {
  @expected.clear()
  @places.clear()
}

// Enter has been pressed. If the command has echoed only a part of the line, as a remote one may
// have, the rest is still expected.
pub fn Echoes.end_line(
  edit self,
  pane: tui.Pane,
  cursor: (Size, Size),
  typed: Str,
  shown: Transcript,
) {
  words = matching.words_to_find(typed)
  echoed = echoed_size(words, typed.starts_with(" "), shown)
  @expected.clear()
  if echoed is some(size) { @expect_keys(words.bytes[size..]) }
  @find_places(pane, cursor, script.without_direction_marks(typed), is_only_indented: echoed == 0)
}

// How many bytes of a line's words have been echoed, or none if its echo hasn't begun. It's 0 if
// only its indentation has come.
fn echoed_size(words: [u8], is_indented: Bool, shown: Transcript) -> Size? {
  for size in reverse 1..words.size + 1 {
    if shown.text.ends_with(words[..size]) { return size }
  }

  if is_indented and shown.is_after_space { 0 } else { none }
}

// Finds the line on the screen. What's still to be echoed will follow what's there, or if only its
// indentation is, will begin at the cursor.
fn Echoes.find_places(
  edit self,
  pane: tui.Pane,
  cursor: (Size, Size),
  typed: Str,
  is_only_indented: Bool,
) {
  top = pane.lines_scrolled
  (column, row) = (cursor.0, top + cursor.1)
  line = cells_of([tui.Run { text: unicode.trim(typed) }]).map(cell => cell.text)
  before = @before_typing.take()
  var search = Search { line, rows: Map() }
  for number in top..top + pane.rows {
    (now, earlier) = (pane.row(number), before?.row(number) else [])
    if number == row or now != earlier {
      search.rows[number] = copy compare(now, earlier).first_items(pane.columns)
    }
  }

  @lines.add(line.join(""))
  var fragments = search.fragments(row, column)
  if is_only_indented { fragments.push(Fragment { row, column, from: 0, size: 0 }) }

  // The line takes over its rows from any that was typed there before.
  @places.retain((number, _) => number >= top and fragments.all(found => found.row != number))
  for fragment in fragments {
    // A long line goes on at the left edge, or in some editors below its own start.
    for indent in [0, fragment.column] {
      @add_places(pane, fragment, search.line[fragment.from..], indent)
    }
  }
}

fn Echoes.add_places(edit self, pane: tui.Pane, start: Fragment, line: [Text], indent: Size) {
  var rest = line, column = start.column
  for row in start.row..start.row + pane.rows {
    if rest.is_empty() { break }
    var size = min(rest.size, pane.columns - column)
    if size > 1 and rest.get(size) is some("") { size -= 1 }  // A wide character isn't split.
    cells = cells_of(pane.row(row))
    prompt = List.filled_by(column, i => (cells.get(i) else Cell {}).text)
    @places.get_or_insert(row, []).push_unique(Place { prompt, typed: copy rest[..size] })
    rest = rest[size..]
    column = indent
  }
}

// A line to look for, and the rows that have changed since it was begun.
data Search { line: List<Text>, rows: Map<Size, List<Seen>> }

// A space is never new.
data Seen { text: Text, is_new: Bool }

// The screen has `size` columns of the line here, beginning with its column `from`.
data Fragment { row: Size, column: Size, from: Size, size: Size }

fn compare(now: [tui.Run], earlier: [tui.Run]) -> List<Seen> {
  old_cells = cells_of(earlier)
  var seen = List<Seen>()
  for i, cell in cells_of(now) {
    was = old_cells.get(i) else Cell {}
    is_changed = cell.text != was.text or cell.style != was.style
    seen.push(Seen { text: cell.text, is_new: is_changed and cell.text is not (" " | "\n") })
  }

  seen
}

// Usually the line leads up to the cursor. But it may wrap, and an editor may keep its cursor
// elsewhere. So it's also followed down the rows, from the beginning that leads furthest.
fn Search.fragments(self, cursor_row: Size, cursor_column: Size) -> List<Fragment> {
  var best = List<Fragment>()
  for row, _ in @rows {
    var chain = List<Fragment>()
    while @longest_on(row + chain.size, reach(chain)) is some(found) { chain.push(found) }
    if reach(chain) > reach(best) { best = chain }
  }

  last = @ending_at(cursor_row, cursor_column) else return best
  if last.from == 0 and last.size >= reach(best) { [last] } else { best + [last] }
}

fn reach(chain: [Fragment]) -> Size { chain.last().map(last => last.from + last.size) else 0 }

// The longest fragment on this row that goes on with the line after `done` of its columns.
fn Search.longest_on(self, row: Size, done: Size) -> Fragment? {
  from = done + (try @line[done..].find_where(text => text != " "))
  cells = try @rows.get(row)
  var longest: Fragment? = none
  for column, cell in cells {
    if not cell.is_new { continue }
    var size: Size = 0
    while @line.get(from + size) is some(text) and cells.get(column + size)?.text == text {
      size += 1
    }

    if size > (longest?.size else 0) { longest = Fragment { row, column, from, size } }
  }

  longest
}

// The longest fragment that ends here. It may be from any part of the line, since an editor may
// scroll that sideways. If it's all of it, it needn't be new, as a hint may have had the same text.
fn Search.ending_at(self, row: Size, end_column: Size) -> Fragment? {
  cells = try @rows.get(row)
  var longest: Fragment? = none
  for end in 1..=@line.size {
    for size in 1..=min(end, end_column) {
      (column, from) = (end_column - size, end - size)
      cell = cells.get(column) else break
      if cell.text != @line[from] { break }
      if (cell.is_new or size == @line.size) and size > (longest?.size else 0) {
        longest = Fragment { row, column, from, size }
      }
    }
  }

  longest
}

// What a cell has to do with the typed lines.
pub type Role =
  | untouched  // It's in a typed line that the program hasn't drawn over.
  | typed      // It's any other typed character, which has been kept or drawn again in its place.
  | prompt     // It's what stood to the left of one.
  | new_text   // It's anything else on the same row.
  | elsewhere

// Typed text is only a part of a result once the program has drawn over its line, and then only
// along with something new there.
pub fn is_echo(roles: [Role]) -> Bool {
  roles.has(:untouched) or roles.has(:typed) and not roles.has(:new_text)
}

pub fn Echoes.is_any_line_typed(self) -> Bool { not @lines.is_empty() }

// One for each character of the row, leaving out tags.
pub fn Echoes.roles_on(self, pane: tui.Pane, row: Size) -> List<Role> {
  cells = cells_of(pane.row(row))
  var roles = List<Role>()
  for column, role in @roles_of_cells(row, cells) {
    roles.grow_by(cells[column].text.char_count(), role)
  }

  roles
}

fn Echoes.roles_of_cells(self, row: Size, cells: [Cell]) -> List<Role> {
  places = @places_on(row)
  texts = cells.map(cell => cell.text)
  tagged = tagged_text(cells)
  if places.is_empty() and tagged.is_empty() { return List.filled(cells.size, Role.elsewhere) }

  is_untouched = @lines.has(tagged) and places.all(place => texts.starts_with(place.prompt))
  List.filled_by(cells.size, column => {
    text = texts[column]
    if cells[column].is_typed {
      if is_untouched { Role.untouched } else { :typed }
    } else if places.any(place => place.typed.get(column - place.prompt.size) == text) {
      :typed
    } else if places.any(place => place.prompt.get(column) == text) {
      :prompt
    } else {
      :new_text
    }
  })
}

// What's left of a row's first echo. Any other text in the midst of it leaves a line break.
fn tagged_text(cells: [Cell]) -> Text {
  var text = ""
  for cell in cells {
    text.add(if cell.is_typed or cell.text == " " { cell.text } else { "\n" })
  }

  text.trim()
}

fn Echoes.places_on(self, row: Size) -> [Place] { @places.get(row) else [] }

// Whether this row has all that was typed on it.
pub fn Echoes.is_in_place(self, pane: tui.Pane, row: Size) -> Bool {
  texts = cells_of(pane.row(row)).map(cell => cell.text)
  @places_on(row).any(place => {
    end = place.prompt.size + place.typed.size
    end <= texts.size and texts[place.prompt.size..end] == place.typed
  })
}
