// Each word with its millisecond, after a ~ if that's an estimate.
fn heard(text: Str) -> Text {
  parse(text).words
    .map(word => "{word.key}{if word.is_estimate { "~" } else { "@" }}{word.start / 1000}")
    .join(" ")
}

fn said_in_srt(text: Str) -> Text {
  parse("1\n00:00:01,000 --> 00:00:02,000\n{text}").words.map(word => word.key).join(" ")
}

fn expect_mistake(text: Str, line: Int, problem: Problem) {
  _ = parse(text) catch mistake {
    expect mistake == Mistake { line, problem }
    return
  }

  panic("the subtitles were accepted")
}

test "SRT is read, with any line ends" {
  text = """
    1
    00:00:04,000 --> 00:00:06,000 X1:40 X2:600
    <i>All green!</i> Now we
    ship it –

    2
    01:02:07,000 --> 01:02:09,000
    and we’re live.
    """

  saved = each("", "\u{feff}", "\n") + text.replace("\n", each("\n", "\r\n", "\r", " \n"))
  expect heard(saved)
    == "all@4000 green~4333 now~4666 we~5000 ship~5333 it~5666 "
      + "and@3727000 were~3727666 live~3728333"
  expect parse(saved).end == 3_729_000_000
}

test "subtitles may overlap, and the narration lasts until the latest end of any" {
  text = "00:00:01,000 --> 00:00:09,000\na b\n\n00:00:01.000 --> 00:00:01.000\nc d"
  expect heard(text) == "a@1000 b~5000 c@1000 d~1000" and parse(text).end == 9_000_000
  expect parse("{text}\n\n3\n101:00:00,000 --> 101:00:01,000").end == 363_601_000_000
}

test "tags aren't speech, but other brackets and arrows may be around some" {
  expect said_in_srt(`{\an8}<font color="red">gr<b>ee</b>n</font> {\i1}now`) == "green now"
  expect said_in_srt("x < 5 and y > 3 <3 a<b") == "x 5 and y 3 3 ab"
  expect said_in_srt("File --> Save\n42\nNOTE this") == "file save 42 note this"
  expect heard("00:00:01,000 --> 00:00:02,000\na <00:00:01.900>b") == "a@1000 b~1500"
}

test "entities stand for their characters, once" {
  expect said_in_srt("R&amp;D &amp; a&nbsp;b &lt;i&gt; &amp;lt;") == "rd a b i lt"
}

test "numbers and times aren't speech, even if a blank line is missing" {
  expect heard("1\n00:00:01,000 --> 00:00:02,000\na\n2\n00:00:03,000 --> 00:00:04,000\nb")
    == "a@1000 b@3000"
}

test "a malformed pair of times is named with its line" {
  times = each(
    "00:00:03,000 -> 00:00:04,000",
    "00:00:03,000",
    "00:00:03,000 -->",
    "00:00:03 --> 00:00:04,000",
    "00:00:03,00 --> 00:00:04,000",
    "00:03,000 --> 00:04,000",
    "00:00:03,000 --> 00:00:60,000",
    "00:00:03,000 --> 00:60:00,000",
    "00:00:03,000 --> 00:00:04,000x",
    "00:00:03,000 --> 9999999999:00:00,000",
    "-0:00:03,000 --> 00:00:04,000",
  )

  first = "1\n00:00:01,000 --> 00:00:02,000\na\n\n"
  expect_mistake("{first}2\n{times}\nb", 6, :bad_times)
  expect_mistake("{first}{times}\nb", 5, :bad_times)
}

test "other mistakes are named with their lines" {
  first = "1\n00:00:01,000 --> 00:00:02,000\na\n"
  expect_mistake(each("", "\u{feff}", "\n \n"), 1, :no_subtitles)
  expect_mistake("{first}\nstray text\n", 5, :bad_times)
  expect_mistake("{first}00:00:03,000 --> soon\n", 4, :bad_times)
  expect_mistake("{first}\n2\n00:00:04,000 --> 00:00:03,999\nb", 6, :backward_times)
  expect_mistake("{first}\n2\n00:00:00,999 --> 00:00:03,000\nb", 6, :out_of_order)
}

test "the longest subtitle that can be read is timed" {
  expect parse("0:00:00,000 --> {max_hours}:59:59,999\n{"a ".repeat(5000)}").words.size == 5000
}
