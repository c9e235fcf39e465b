// How text is compared with a result, whether it's read from the screen or from the output.
import unicode
import ./script

// A result as it's compared with the output.
pub fn words_to_find(text: Str) -> Text {
  unicode.words(script.without_direction_marks(text)).join(" ")
}

// Whether this byte is a part of a character, and not a space or a control character of ASCII.
pub fn is_visible(byte: u8) -> Bool { byte > ' ' and byte != 0x7f }

// Whether the words could begin in this text or before it, and go on after it.
pub fn could_begin(words: [u8], text: [u8]) -> Bool {
  trimmed = text.trim()
  for size in 1..words.size {
    if trimmed.ends_with(words[..size]) or words[..size].ends_with(trimmed) { return true }
  }

  false
}

// Whether the words could begin before this text, and go on into it.
pub fn could_end(words: [u8], text: [u8]) -> Bool {
  trimmed = text.trim()
  for at in 1..words.size {
    if trimmed.starts_with(words[at..]) or words[at..].starts_with(trimmed) { return true }
  }

  false
}

pub fn copies_in(text: [u8], words: [u8]) -> Int {
  var copies = 0, rest = text
  while rest.find_bytes(words) is some(at) {
    copies += 1
    rest = rest[at + 1..]
  }

  copies
}

pub fn with_single_gaps(text: [u8]) -> List<u8> {
  var result = List<u8>()
  result.reserve(text.size)
  for byte in text {
    if not byte.is_space() { result.push(byte) } else if result.last() != ' ' { result.push(' ') }
  }

  result
}

pub fn with_plain_spaces(take text: Text) -> Text {
  if text.is_ascii() { return text }
  var plain = ""
  for char in text.chars {
    plain.push_char(if char.is_space() { ' ' } else { char })
  }

  plain
}
