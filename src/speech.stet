// What the narrator says, and when. Phrases and subtitles are cut into words by the same rules.
import unicode

// `key` is what's compared. `start` is in microseconds, and may be later than any cue can be.
pub data Word { key: Text, start: Int, is_estimate: Bool }

// The words are in the file's order. `end` is the latest end of any subtitle, in microseconds.
pub data Narration { words: List<Word>, end: Int }

// A part of a subtitle that has a start and an end of its own, in milliseconds.
pub data Stretch { start: Int, end: Int, text: Text } where 0 <= start <= end

// The keys of the words in this text.
pub fn keys_of(text: Str) -> List<Text> {
  unicode.words(spaced(text)).map(word => key_of(word)).filter(key => not key.is_empty())
}

// Dashes and ellipses separate words, so each of their bytes becomes a space.
fn spaced(take text: Text) -> Text {
  for separator in ["—", "–", "…", "...", "--"] {
    text = text.replace(separator, " ".repeat(separator.size))
  }

  text
}

// Times the words of one subtitle. A word may run on from the stretch in which it begins.
pub fn timed_words(stretches: [Stretch]) -> List<Word> {
  text = spaced(stretches.map(stretch => stretch.text).join(""))
  keys = keys_of(text)
  var words = List<Word>(), is_in_word = false, rest = text[..]
  for stretch in stretches {
    var count = 0
    for c in rest[..stretch.text.size].chars {
      if c.is_space() {
        is_in_word = false
      } else if is_letter_or_digit(c) and not is_in_word {
        is_in_word = true
        count += 1
      }
    }

    rest = rest[stretch.text.size..]
    for k in 0..count {
      offset =
        (stretch.end - stretch.start).mul_div(k, count, :floor) else panic("k is below count")
      start = (stretch.start + offset) * 1000
      words.push(Word { key: keys[words.size], start, is_estimate: k > 0 })
    }
  }

  words
}

// A word's letters and digits, with their accents and without their case.
fn key_of(word: Str) -> Text {
  var kept = "", is_in_letter = false
  for c in word.chars {
    if is_letter_or_digit(c) {
      is_in_letter = true
      kept.push_char(c)
    } else if unicode.category(c) is not :nonspacing_mark | :spacing_mark {
      is_in_letter = false
    } else if is_in_letter and not unicode.is_default_ignorable(c) {
      kept.push_char(c)
    }
  }

  // In Turkish, I is the capital of ı, and İ of i. Unicode's folding pairs neither.
  unicode.name_key(kept).replace("ı", "i").replace("i\u{307}", "i")
}

fn is_letter_or_digit(c: Char) -> Bool {
  unicode.is_letter(c) or unicode.category(c) is :decimal_number | :letter_number | :other_number
}
