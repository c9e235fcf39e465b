// Invisible characters that oncue adds to its own copies of the screen, each straight after the
// character that it tags. They're variation selectors, so they take no column, and stay with their
// cell through any scrolling. They're never recorded.

// No result may include a character that has this tag.
pub const hiding_tag = "\u{e01ef}"

// The character is the echo of a key that was typed into a command.
pub const typed_tag = "\u{e01ee}"

pub fn without_tags(text: Str) -> Text { text.replace(hiding_tag, "").replace(typed_tag, "") }

// Removes the tags too, but each hidden character becomes a NUL, which no result has.
pub fn blot_out_hidden(text: Str) -> Text {
  if text.is_ascii() { return text }
  plain = text.replace(typed_tag, "")
  var blotted = "", rest = plain[..]
  while rest.cut_text(hiding_tag) is (before, some(after)) {
    blotted.add(before)
    _ = blotted.pop()
    blotted.push(0)
    rest = after
  }

  blotted + rest
}
