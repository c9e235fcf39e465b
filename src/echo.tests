import extra/tui
import ./fake_shell { wait_for }

table Word | text: Str {
  a        | "a"
  ab       | "ab"
  call     | "b(\"ab\")"
  accented | "é"
  wide     | "漢a"
  long     | "a-very-long-name"
}

type Words = List<Word> where 1 <= it.size <= 6

// `answered` is how it's drawn after Enter.
table Prompt | asking: Str   | answered: Str {
  absent     | ""            | ""
  short      | "> "          | "> "
  with_hint  | "NAME (ab): " | "NAME (ab): "
  ticked     | "? NAME › "   | "✔ NAME · "
}

// The terminal wraps a long line, or else the editor does, perhaps to below the line's start.
type Wrapping = by_terminal | flush_left | indented
type Lag = Int where 0 <= it <= 12

data Editor {
  prompt: Prompt,
  wrapping: Wrapping,
  lag: Lag,  // How many keys it hasn't shown by the time of Enter. It has shown the first.
  is_at_bottom: Bool,
  redraws_each_key: Bool,
  parks_cursor: Bool,  // Whether it leaves the cursor away from the line's end.
  erases_first: Bool,
  is_slow: Bool,
}

fn Editor.rows(self, prompt: Str, keys: [Char]) -> List<Text> {
  indent = if @wrapping is :indented { tui.display_width(prompt) } else { 0 }
  var rows: List<Text> = [prompt]
  for key in keys {
    if tui.display_width("{rows[rows.size - 1]}{key}") > 40 { rows.push(".".repeat(indent)) }
    rows[rows.size - 1].push_char(key)
  }

  rows
}

fn Editor.drawing(self, prompt: Str, keys: [Char]) -> Text {
  @rows(prompt, keys).join(if @wrapping is :by_terminal { "" } else { "|" })
}

// Goes back to the start of the prompt, when these keys are shown.
fn Editor.back_over(self, keys: [Char]) -> Text {
  "\r{"^[A".repeat(@rows(@prompt.asking, keys).size - 1)}"
}

// It reads the line, and has drawn it again by 100 ms after Enter.
fn Editor.steps(self, line: Str) -> List<Text> {
  keys = line.char_list()
  shown = max(keys.size - @lag, 1)
  var steps: List<Text> = ["put {"|".repeat(if @is_at_bottom { 9 } else { 0 })}{@prompt.asking}"]
  for i in 0..keys.size {
    steps.push("key")
    if i >= shown { continue }
    drawing = @drawing(@prompt.asking, keys[..i + 1])
    if @redraws_each_key or @parks_cursor {
      steps.push("put {@back_over(keys[..i])}{drawing}{if @parks_cursor { "\r" } else { "" }}")
    } else {
      steps.push("put ^[0m{drawing.trim_prefix(@drawing(@prompt.asking, keys[..i]))}")
    }
  }

  delay = if @is_slow { 60 } else { 0 }
  steps.extend([
    "key",
    "put {@back_over(keys[..shown])}{if @erases_first { "^[J" } else { "" }}",
    "sleep {delay}",
    "say ^[1m{@drawing(@prompt.answered, keys)}^[m",
    "sleep {100 - delay}",
  ])

  steps
}

test "however an editor draws a typed line again, a piece of it only appears once it's printed" (
  editor: Editor,
  words: Words,
  picks: (u8, u8),
  is_printed: Bool,
  is_split: Bool,
) {
  line = words.map(word => copy word.text).join(" ")
  from_start = line.char_list()[Int(picks.0) % line.char_count()..].map(key => "{key}")
  result = from_start.first_items(2 + Int(picks.1) % 12).join("")
  var steps = editor.steps(line)
  if is_printed { steps.push("say = {line}") }
  expect wait_for("type {line}\nwait {result}", steps, if is_split { 1 } else { 4096 }, rows: 8)
    == if is_printed { 100 } else { none }
}

// The steps of a program that echoes this line a key at a time, but not its Enter.
fn echoing(prompt: Str, line: Str) -> List<Text> {
  var steps: List<Text> = ["put {prompt}"]
  for key in line.chars { steps.extend(["key", "put {key}"]) }
  steps.push("key")
  steps
}

test "typed text is a result if it's drawn somewhere else, or along with something new" {
  (output, result) = each(
    ("\r^[KCreated shop", "shop"),
    ("\r^[KMade: shop", "Made: shop"),
    (" -> shop", "shop"),
    ("|Name: shop", "Name: shop"),
  )

  steps = echoing("Name: ", "shop") + ["put \rName: shop", "sleep 100", "put {output}"]
  expect wait_for("type shop\nwait {result}", steps, each(4096, 1), rows: 8) == 100
}

test "a prompt is a result if it asks again, but not if it's drawn again with its answer" {
  again = each("\r^[KName: ", "\rName: ^[K", "|Name: ")
  steps = echoing("Name: ", "shop") + ["put \r^[KName: shop", "sleep 100", "put {again}"]
  expect wait_for("type shop\nwait Name:", steps, each(4096, 1), rows: 8) == 100
}

test "every line of a block is still an echo when the whole block is drawn again" {
  steps = echoing("> ", "if done:")
    + echoing("|. ", "  go()")
    + ["key", "say \r^[A^[J> if done:|.   go()", "sleep 100", "say done, go"]
  expect wait_for(
    "type if done:\ntype   go()\npress enter\nwait {each("done", "go")}",
    steps,
    rows: 8,
  ) == 100
}

test "a line is still an echo in a field that wraps it by words, or scrolls it sideways" {
  field = each("^[3H[ ship it ]^[4H[ today   ]^[6H", "^[3H< it today")
  steps: List<Text> = List.filled("ship it today".size, "key")
    + ["put {field}", "key", "put ^[2J{field}", "sleep 100", "put ^[7Htoday"]
  expect wait_for("type ship it today\nwait today", steps, rows: 8) == 100
}

test "a wrapped line is an echo, though its second row has more of its beginning than its first" {
  line = "again ".repeat(11).trim()
  steps = echoing("Say it: ", line) + ["say \r^[ASay it: {line}"]
  expect wait_for("type {line}\nwait again", steps, rows: 8) is none
}

test "a line that's typed over a hint with the same text is an echo" {
  steps = echoing("> shop\r> ", "shop") + ["say \r> shop"]
  expect wait_for("type shop\nwait shop", steps, rows: 8) is none
}

test "a direction mark in a typed line takes no place" {
  steps = echoing("> ", "my \u{200e}shop") + ["say \r> my \u{200e}shop"]
  expect wait_for("type my \u{200e}shop\nwait shop", steps, rows: 8) is none
}

test "a line is an echo, whatever invisible characters and loose accents it has" {
  line = each("a  \u{301}b", "a \u{301}b", "a\u{200b}b c")
  steps = echoing("> ", line) + ["say \r> {line}"]
  expect wait_for("type {line}\nwait {line}", steps, rows: 8) is none
}

test "a later command may print its result where a line was typed" {
  steps = echoing("^[H^[2J> ", "shop")
  expect wait_for("type shop\nrun sleep 100; put ^[H^[2J> shop\nwait shop", steps, rows: 8) == 100
}

test "vim's message is a result, though its last letter is left over from the typed line" {
  line = `:sleep 2; echo "done"`
  steps = echoing("", line) + ["sleep 100", "put \rdon^[5G^[K"]
  expect wait_for("type {line}\nwait done", steps, each(4096, 1), rows: 8) == 100
}

// What a program does to a column of the typed line or its prompt. Only these draw a Z.
type Touch = keep | draw_again | draw_z | erase
type Touches = List<Touch> where 1 <= it.size <= 12

test "a message over a typed line appears when it's drawn, whichever columns the program keeps" (
  words: Words,
  touches: Touches,
  pick: u8,
  was_redrawn: Bool,
  is_split: Bool,
) {
  line = words.filter(word => word.text.is_ascii()).map(word => "{word.text} ").join("") + "b"
  shown = "> {line}"
  new_column = Int(pick) % shown.size
  var message = "", output = ""
  for column, typed in shown.char_list() {
    touch: Touch = if column == new_column { :draw_z } else { touches[column % touches.size] }
    drawn = match touch {
      :keep | :draw_again => typed
      :draw_z => 'Z'
      :erase => ' '
    }

    message.push_char(drawn)
    if touch is not :keep { output.add("^[{2 + column / 40};{1 + column % 40}H{drawn}") }
  }

  // The result is the part of the message's row that's around the new character.
  row_start = new_column / 40 * 40
  result = message[max(row_start, new_column - 6)..min(row_start + 40, message.size)]
  var steps = echoing("> ", line)
  if was_redrawn { steps.push("put ^[2H^[J{shown}") }
  steps.extend(["sleep 100", "put {output}", "sleep 100", "put ^[7H{result}"])
  expect wait_for("type {line}\nwait {result}", steps, if is_split { 1 } else { 4096 }, rows: 8)
    == 100
}

test "a message may differ from a typed line only where that has a space" {
  steps = echoing("> ", "my shop") + ["sleep 100", "put ^[5G-"]
  expect wait_for("type my shop\nwait my-shop", steps, rows: 8) == 100
}

test "what's left of a typed line isn't a result by itself" {
  steps = echoing("> ", "say done") + ["put \rWait", "sleep 100", "put |done"]
  expect wait_for("type say done\nwait done", steps, each(4096, 1), rows: 8) == 100
}

test "a message may keep a part of a typed line that has been shifted or scrolled" {
  output = each("\r^[4PSent", "^[S^[2HDeployed")
  result = if output.ends_with("Sent") { "Sent to web" } else { "Deployed to web" }
  steps = echoing("^[?1049h^[3H> ", "deploy to web") + ["sleep 100", "put {output}"]
  expect wait_for("type deploy to web\nwait {result}", steps, each(4096, 1), rows: 8) == 100
}

test "a typed line gives up its place to the next one that's typed there" {
  steps = echoing("> ", "done") + echoing("\r^[K> ", "next") + ["sleep 100", "put \r^[K= done"]
  expect wait_for("type done\ntype next\nwait done", steps, rows: 8) == 100
}

test "two answers on one row are both echoes when it's drawn again" {
  steps = echoing("From: ", "web") + echoing(" To: ", "db") + ["say \r^[KFrom: web To: db"]
  expect wait_for("type web\ntype db\nwait {each("web", "db")}", steps, rows: 8) is none
}
