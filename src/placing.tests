import ./script
import ./subtitles

// A word a second from 0:01. The second subtitle is said during the first.
const voice = """
  00:00:01,000 --> 00:00:07,000
  go go go on, we go

  00:00:02,500 --> 00:00:03,500
  on
  """

fn place_lines(lines: Str) -> Placing {
  place(script.parse("run a\n{lines}").cues, subtitles.parse(voice))
}

fn outcome(time: Str) -> Text {
  match place_lines("end {time}") {
    :placed(all) => "{all[0].at / 1000}"
    :refused(faults) => "{faults[0].fault}"
  }
}

fn refused_lines(lines: Str) -> List<Int> {
  :refused(faults) = place_lines(lines) else return []
  faults.map(each => each.cue.line)
}

test "overlapping places are counted, and are repeats" {
  expect outcome(`"go go"#1`) == "1000" and outcome(`"go go"#2`) == "2000"
  expect outcome(`"go go"#3`) == "{Fault.said_too_seldom(2)}"
  expect outcome(`"go go"`) == "{Fault.said_often([1_000_000, 2_000_000])}"
}

test "a phrase is whole words, and goes by the file's order" {
  expect outcome(`"we go on"`) == "5000"
  expect outcome(`"on"#1`) == "4000" and outcome(`"on"#2`) == "2500"
  expect outcome(each(`"w"`, `"goon"`, `"we on"`, `"we go on on"#1`)) == "{Fault.not_said}"
}

test "a time may be from 0 to 100 hours" {
  expect outcome(`"we"-5`) == "0" and outcome("narration-7") == "0"
  expect outcome(`"we"-5.001`) == "{Fault.below_zero(1000)}"
  expect outcome(`"we"+99:59:55`) == "360000000"
  expect outcome(`"we"+99:59:55.001`) == "{Fault.too_late(360_000_001_000)}"
}

test "a cue has to be later than the nearest one above it that has a time" {
  expect refused_lines("cue 5 A\n{each("cue 5 B", "end 4")}") == [3]
  expect refused_lines("cue 5 A\ncue \"we\" B") == [3]
  expect refused_lines("cue \"we\" A\ncue \"go\" B\ncue \"we\"-9 C\nend 5") == [3, 4, 5]
  expect refused_lines("cue 9 A\ncue 3 B\ncue \"we\" C\ncue \"we\"+100:00:00 D\nend 6") == [3, 5]
}
