// What the user is told about their cues.
import ./moves { Move }
import ./pacing { Miss }
import ./placing { Placed, Unplaced }
import ./timecode { length, place }
import ./timeline { Scene }

// A cue's line in the output of `cues`.
pub fn listing(placed: Placed) -> Text {
  "{place(placed.at)}  line {placed.cue.line}: {quote(placed)}"
}

fn quote(placed: Placed) -> Text {
  if placed.is_estimate { "{placed.cue.written} (estimated)" } else { placed.cue.written }
}

// What's added to the mention of a cue whose time isn't a plain one, by the cue's line.
type Quotes { by_line: Map<Int, Text> }

fn Quotes.new(cues: [Placed]) -> Quotes {
  spoken = cues.filter(placed => placed.cue.time is not :plain(_))
  Quotes { by_line: Map.of(spoken, placed => (placed.cue.line, " with {quote(placed)}")) }
}

fn Quotes.for_move(self, move: Move) -> Str { @by_line.get(move.line) else "" }

pub fn unplaced(cues: [Unplaced]) -> Text {
  var text = "{cues.size.with_noun("cue", "cues")} can't be placed"
  for each in cues {
    text.add("\nline {each.cue.line}: {each.cue.written} {describe_fault(each.fault)}")
  }

  text
}

fn describe_fault(fault: placing.Fault) -> Text {
  match fault {
    :not_said => "isn't said"
    :said_too_seldom(count) => "is said only {count.with_noun("time", "times")}"
    :said_often(starts) => {
      times = starts.map(start => place(start)).join(", ")
      "is said {starts.size} times, so pick one with #: at {times}"
    }
    :below_zero(by) => "is {length(by)} before the start"
    :too_late(at) => "is at {place(at)}, which is over 100 hours"
    :too_early(at, above) => "is at {place(at)}, but has to be later than the cue before it, at {place(above.at)} on line {above.cue.line}"
  }
}

// A line for each cue and each shortened wait, and one for the end.
pub fn cue_sheet(demo: [Move], scenes: [Scene], cues: [Placed]) -> Text {
  require scenes.size == demo.size

  quotes = Quotes(cues)
  var sheet = ""
  for i, scene in scenes {
    move = demo[i]
    if scene.shortened_from is some(real) {
      shown = length(scene.end - scene.start)
      sheet.add(
        "{place(scene.start)}  line {move.line}: {length(real)} wait shortened to {shown}\n"
      )
    }

    if move.cue is not none and move.act is :result(text) {
      sheet.add(
        "{place(scene.end)}  line {move.line}: \"{text}\" appears on cue{quotes.for_move(move)}\n"
      )
    }

    if i == scenes.size - 1 {
      sheet.add("{place(scene.end)}  the take ends{quotes.for_move(move)}")
    }
  }

  sheet
}

// A line for each fault, in the script's order. A cue may have one of each kind.
pub fn refusal(demo: [Move], misses: [Miss], unseen: [Size], cues: [Placed]) -> Text {
  quotes = Quotes(cues)
  var faults = List<(Int, Text)>()
  for miss in misses {
    faults.push((miss.to - 1, describe_miss(demo, miss, quotes)))
  }

  for at in unseen {
    faults.push((at, "is wiped at once, so allow a reading pause to hold it for"))
  }

  faults.sort_by(((at, _)) => at)

  count = Set.of(faults.map(((at, _)) => at)).size
  var text = "no take, as {count.with_noun("cue", "cues")} can't be met"
  for (at, fault) in faults {
    text.add("\n{name_cue(demo[at])}{quotes.for_move(demo[at])} {fault}")
  }

  text
}

// Says how far the cue is from one that could be met, if the cue before it stays where it is.
fn describe_miss(demo: [Move], miss: Miss, quotes: Quotes) -> Text {
  since = match demo.get(miss.from - 1) {
    some(above) => "the cue on line {above.line}{quotes.for_move(above)}"
    none => "the start"
  }

  if miss.room < miss.least {
    "leaves too little room: it needs {length(miss.least - miss.room)} more after {since}"
  } else {
    "leaves too much room: {length(miss.room - miss.most)} is left over after {since}, so allow longer reading pauses"
  }
}

fn name_cue(move: Move) -> Text {
  cue = move.cue else panic("only a cue can be at fault")
  what = if move.act is :result(text) { "\"{text}\"" } else { "the end" }
  "line {move.line}: {what} at {place(cue)}"
}
