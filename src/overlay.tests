import ./paints { Updates }

const wordings: List<Text> = [" >> wait shortened ", ">>"]
const full = "0123456789012345678901234"

// A screen of 25 columns. In a row, ^ stands for Escape.
fn screen_of(rows: [Text]) -> Frame {
  var pane = tui.Pane.new(25, tui.Dimension(rows.size), 0)
  _ = pane.push(rows.join("\r\n").replace("^", "\u{1b}"))
  pane.frame(0)
}

fn marked(screen: Frame) -> Frame {
  var frame = copy screen
  put_mark(edit frame, wordings)
  frame
}

fn marked_rows(rows: [Text]) -> List<Text> {
  marked(screen_of(rows)).text().lines().map(row => copy row)
}

test "a mark goes at the end of the lowest row that has room" {
  expect marked_rows(["a", "b"]) == ["a", "b      >> wait shortened"]
  expect marked_rows(["a", "^[1;31mb         "]) == ["a", "b      >> wait shortened"]
  expect marked_rows(["a", "漢字漢"]) == ["a", "漢字漢 >> wait shortened"]
  expect marked_rows(["a", "漢字漢b"]) == ["a      >> wait shortened", "漢字漢b"]
  expect marked_rows(["a", "^[25Gb"]) == ["a      >> wait shortened", "{" ".repeat(24)}b"]
}

test "a mark goes inside a box before it's made shorter" {
  expect marked_rows(["|^[25G|", "0123456789"]) == ["|     >> wait shortened |", "0123456789"]
  expect marked_rows([full, "0123456789"]) == [full, "0123456789             >>"]
}

test "painted spaces are only used if no empty ones will do" {
  bar = "^[{each("44", "7", "4", "9")}m{" ".repeat(25)}^[m"
  expect marked_rows(["0123456789", bar])[0] == "0123456789             >>"
  expect marked_rows([full, bar]) == [full, "       >> wait shortened"]
}

test "spaces in different colors are room for a mark too" {
  expect marked_rows([full, "{full[..23]}^[43m ^[m "]) == [full, "{full[..23]}>>"]
  expect marked_rows([full, "^[43mwor ^[m ^[43m{full[5..]}"]) == [full, "wor>>{full[5..]}"]
}

test "a full screen keeps its text, and its bottom row changes color" {
  (codes, reverse) = each(("0", false), ("30;43", true), ("33;7", true), ("30;43;7", false))
  last = "one two 漢字 four five 6."
  screen = screen_of([full, "^[{codes}m{last}"])
  expect marked(screen).runs()
    == [screen.runs()[0], [Run { text: last, style: Style { ..mark_style, reverse } }]]
}

test "a mark doesn't cover text that's further along than its row's width says" {
  odd = each("👍^[3G🏽", "🇩x🇪^[2G^[P", "👨\u{200d}^[3G👩", "e^[2G \u{301}")
  screen = screen_of([full, "{odd}^[{each(5..=7)}Gz"])
  expect marked(screen).text().contains("z")
}

// Each cell's character and style, where a wide one fills two.
fn cells_of(frame: Frame) -> List<(Char, Style)> {
  var cells = List<(Char, Style)>()
  for row, runs in frame.runs() {
    for run in runs {
      for char in run.text.chars {
        cells.grow_by(tui.display_width("{char}"), (char, run.style))
      }
    }

    cells.grow_to((row + 1) * frame.columns, (' ', Style {}))
  }

  cells
}

test "whatever is on a screen, a mark shows, and leaves every character and the cursor in place" (
  updates: Updates,
  is_crowded: Bool,
  is_painted: Bool,
) {
  var pane = tui.Pane.new(40, 5, 0)
  if is_painted { _ = pane.push("\u{1b}[43m\u{1b}[2J") }
  if is_crowded { _ = pane.push("word ".repeat(40)) }
  for update in updates { _ = pane.push(update.output()) }

  screen = pane.frame(0)
  frame = marked(screen)
  (before, after) = (cells_of(screen), cells_of(frame))
  expect after != before and after.size == before.size and frame.cursor == screen.cursor
  for i, (char, _) in before {
    if char != ' ' { expect after[i].0 == char }
    if after[i] != before[i] { expect Style { ..after[i].1, reverse: false } == mark_style }
  }

  if screen.text().contains("  ") { expect frame.text().contains(">>") }
}
