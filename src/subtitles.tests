// Each word with its millisecond, after a ~ if that's an estimate.
fn heard(text: Str) -> Text {
  parse(text).words
    .map(word => "{word.key}{if word.is_estimate { "~" } else { "@" }}{word.start / 1000}")
    .join(" ")
}

fn said_in_srt(text: Str) -> Text {
  parse("1\n00:00:01,000 --> 00:00:02,000\n{text}").words.map(word => word.key).join(" ")
}

fn expect_mistake(text: Str, line: Int, problem: Problem) {
  _ = parse(text) catch mistake {
    expect mistake == Mistake { line, problem }
    return
  }

  panic("the subtitles were accepted")
}

test "SRT is read, with any line ends" {
  text = """
    1
    00:00:04,000 --> 00:00:06,000 X1:40 X2:600
    <i>All green!</i> Now we
    ship it –

    2
    01:02:07,000 --> 01:02:09,000
    and we’re live.
    """

  saved = each("", "\u{feff}", "\n") + text.replace("\n", each("\n", "\r\n", "\r", " \n"))
  expect heard(saved)
    == "all@4000 green~4333 now~4666 we~5000 ship~5333 it~5666 "
      + "and@3727000 were~3727666 live~3728333"
  expect parse(saved).end == 3_729_000_000
}

test "subtitles may overlap, and the narration lasts until the latest end of any" {
  text = "00:00:01,000 --> 00:00:09,000\na b\n\n00:00:01.000 --> 00:00:01.000\nc d"
  expect heard(text) == "a@1000 b~5000 c@1000 d~1000" and parse(text).end == 9_000_000
  expect parse("{text}\n\n3\n101:00:00,000 --> 101:00:01,000").end == 363_601_000_000
}

test "tags aren't speech, but other brackets and arrows may be around some" {
  expect said_in_srt(`{\an8}<font color="red">gr<b>ee</b>n</font> {\i1}now`) == "green now"
  expect said_in_srt("x < 5 and y > 3 <3 a<b") == "x 5 and y 3 3 ab"
  expect said_in_srt("File --> Save\n42\nNOTE this") == "file save 42 note this"
  expect heard("00:00:01,000 --> 00:00:02,000\na <00:00:01.900>b") == "a@1000 b~1500"
}

test "entities stand for their characters, once" {
  expect said_in_srt("R&amp;D &amp; a&nbsp;b &lt;i&gt; &amp;lt;") == "rd a b i lt"
  expect said_in_srt("&#38;quot; &amp;#65; a&#60;br&#62;b caf&#xE9;")
    == "quot 65 abrb {speech.keys_of("café")[0]}"
}

test "an entity that names no character is read as it's written" {
  expect said_in_srt("&#xD800; &#1114112; &#4294967361; &#99999999999999999999;")
    == "xd800 1114112 4294967361 99999999999999999999"
  expect said_in_srt("&#x; &#; &#-65; &#6a; &#65 &what; &quot") == "x 65 6a 65 what quot"
}

test "numbers and times aren't speech, even if a blank line is missing" {
  expect heard("1\n00:00:01,000 --> 00:00:02,000\na\n2\n00:00:03,000 --> 00:00:04,000\nb")
    == "a@1000 b@3000"
}

test "a malformed pair of times is named with its line" {
  times = each(
    "00:00:03,000 -> 00:00:04,000",
    "00:00:03,000",
    "00:00:03,000 -->",
    "00:00:03 --> 00:00:04,000",
    "00:00:03,00 --> 00:00:04,000",
    "00:03,000 --> 00:04,000",
    "00:00:03,000 --> 00:00:60,000",
    "00:00:03,000 --> 00:60:00,000",
    "00:00:03,000 --> 00:00:04,000x",
    "00:00:03,000 --> 9999999999:00:00,000",
    "-0:00:03,000 --> 00:00:04,000",
  )

  first = "1\n00:00:01,000 --> 00:00:02,000\na\n\n"
  expect_mistake("{first}2\n{times}\nb", 6, :bad_times)
  expect_mistake("{first}{times}\nb", 5, :bad_times)
}

test "other mistakes are named with their lines" {
  first = "1\n00:00:01,000 --> 00:00:02,000\na\n"
  expect_mistake(each("", "\u{feff}", "\n \n"), 1, :no_subtitles)
  expect_mistake("{first}\nstray text\n", 5, :bad_times)
  expect_mistake("{first}00:00:03,000 --> soon\n", 4, :bad_times)
  expect_mistake("{first}\n2\n00:00:04,000 --> 00:00:03,999\nb", 6, :backward_times)
  expect_mistake("{first}\n2\n00:00:00,999 --> 00:00:03,000\nb", 6, :out_of_order)
}

test "the longest subtitle that can be read is timed" {
  expect parse("0:00:00,000 --> {max_hours}:59:59,999\n{"a ".repeat(5000)}").words.size == 5000
}

test "WebVTT's inner timestamps cut a subtitle into stretches" {
  text = """
    WEBVTT

    00:03.000 --> 00:08.000
    The tests are <00:04.200>all green, so
    <00:00:05.700>ship it &amp; relax.
    """

  expect heard(text)
    == "the@3000 tests~3400 are~3800 all@4200 green~4700 so~5200 ship@5700 it~6466 relax~7233"
  expect heard("WEBVTT\n\n00:01.000 --> 00:02.000\n<00:01.000><00:01.000>a <00:02.000>b")
    == "a@1000 b@2000"
}

test "nothing in WebVTT but its subtitles' text is speech" {
  text = """
    WEBVTT - a title
    Kind: captions

    STYLE
    ::cue(b) \{ color: red }

    REGION
    id:low

    NOTE
    00:00.000 --> 00:09.000
    was rushed

    NOTES first
    00:01.000 --> 00:02.000 align:start line:0
    <v Ann Lee>a <c.loud>b</c></v>

    NOTE the last

    STYLE
    00:03.000-->00:04.000
    NOTE &lt;00:03.900&gt;

    10:30 last
    00:05.000 --> 00:06.000
    """

  saved = each("", "\u{feff}") + text.replace("\n", each("\n", "\r\n", " \n"))
  expect heard(saved) == "a@1000 b~1500 note@3000 0003900~3500" and parse(saved).end == 6_000_000
  expect heard("WEBVTT\n00:01.000 --> 00:02.000\n42\n00:03.000 --> 00:04.000\nb")
    == "42@1000 b@3000"
}

test "a line of spaces doesn't end the text of an automatic caption" {
  expect heard("WEBVTT\n\n00:01.000 --> 00:02.000\n \na<00:00:01.200><c> b</c>\n \n\n")
    == "a@1000 b@1200"
}

test "a mistake in WebVTT is named with its line" {
  expect_mistake("WEBVTT\n\nNOTE nothing yet", 1, :no_subtitles)
  expect_mistake("WEBVTT\n\nintro\n00:01,000 --> 00:02,000\na", 4, :bad_times)
  expect_mistake("WEBVTT\n00:01 --> 00:02\na", 2, :bad_times)
  first = "WEBVTT\n\n00:01.000 --> 00:02.000\n"
  expect_mistake("{first}a\nb <{each("00:00.999", "00:02.001")}>c", 5, :stray_timestamp)
  expect_mistake("{first}a <00:01.500>b\n<00:01.499>c", 5, :stray_timestamp)
  expect_mistake("{first}a\n \n00:03.000 -> 00:04.000\nb", 6, :bad_times)
  expect_mistake("{first}a <00:1.5>b", 4, :bad_timestamp)
}

type Milliseconds = Int where 0 <= it <= 4_000_000
type WordCount = Int where 0 <= it <= 7

// It starts `later` than the one before it. Each part is a stretch, or in SRT a line.
data Subtitle { later: Milliseconds, parts: List<(Milliseconds, WordCount)>, has_number: Bool }

fn clock(time: Int, mark: Str) -> Text {
  fields = [time / 3_600_000, time / 60_000 % 60, time / 1000 % 60].map(field => field.zero_pad(2))
  "{fields.join(":")}{mark}{(time % 1000).zero_pad(3)}"
}

test "each word that's written is read back, at its share of its stretch" (
  all: [Subtitle],
  is_webvtt: Bool,
) {
  mark = if is_webvtt { "." } else { "," }
  var text: Text = if is_webvtt { "WEBVTT\n\nNOTE w0\n" } else { "" }
  var words = List<speech.Word>(), start = 0, latest = 0
  for i, subtitle in all {
    start += subtitle.later
    end = start + subtitle.parts.sum(part => part.0)
    latest = max(latest, end)
    text.add(if subtitle.has_number { "\n{i}\n" } else { "\n" })
    text.add("{clock(start, mark)} --> {clock(end, mark)}\n")

    var time = start, said = 0
    for (length, count) in subtitle.parts {
      text.add("<{clock(time, ".")}>-")
      for j in 0..count {
        (from, span, k, n) = if is_webvtt {
          (time, Int(length), j, Int(count))
        } else {
          (start, end - start, said + j, subtitle.parts.sum(part => part.1))
        }

        key = "w{words.size}"
        text.add(" <i>W'</i>{words.size}, &amp;")
        words.push(speech.Word { key, start: (from + span * k / n) * 1000, is_estimate: k != 0 })
      }

      text.add("\n")
      time += length
      said += count
    }
  }

  if all.is_empty() { return expect_mistake(text, 1, :no_subtitles) }
  expect parse(text) == Narration { words, end: latest * 1000 }
}

const breaks: List<Text> = [
  " ", "\n", "—", "–", "…", "...", "....", "--", "---", " - ", "<br>", "<br/>", "<BR />", "&nbsp;",
  "&#32;", "&#8212;", "&#x2026;", "-<i>-",
]

// These may be inside a word or around it.
const silent: List<Text> = [
  "", "-", ".", "“", "<b>", "<bro>", "&quot;", "&apos;", "&lrm;", "&rlm;", "&#39;", "&#x27;",
  "&#X201D;", "&#0045;",
]

fn pick(choices: [Text], number: u8) -> Str { choices[Int(number) % choices.size] }

test "each word that's said is heard by itself, whatever is written in it, around it and after it" (
  picks: [(u8, u8, u8)],
  is_webvtt: Bool,
) {
  var text = "{if is_webvtt { "WEBVTT\n\n" } else { "" }}00:00:00.000 --> 00:01:00.000\n"
  var expected = List<Text>()
  for i, (inside, around, after) in picks {
    quote = pick(silent, around)
    text.add("{quote}g{pick(silent, inside)}&#111;{quote}{pick(breaks, after)}")
    expected.push(if i == 0 { "go@0" } else { "go~{60_000 * i / picks.size}" })
  }

  expect heard(text) == expected.join(" ")
}

const scraps: List<Text> = [
  "\n",
  "\n\n",
  " ",
  "\r",
  "1",
  "é",
  "<",
  ">",
  "\{\\",
  "-->",
  "NOTE",
  "STYLE",
  "&#",
  ";",
  "<00:01.500>",
  "\n00:00:01.000 --> 00:00:02.000\n",
]

test "no text makes the reader panic" (is_webvtt: Bool, picks: [u8], rest: Text) {
  text = picks.map(pick => scraps[Int(pick) % scraps.size]).join("") + rest
  _ = parse(if is_webvtt { "WEBVTT\n{text}" } else { text }) catch _ { return }
}
