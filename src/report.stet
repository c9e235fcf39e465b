// What the user is told about their cues.
import ./moves { Move }
import ./pacing { Miss }
import ./timecode { length, place }
import ./timeline { Scene }

// A line for each cue and each shortened wait, and one for the end.
pub fn cue_sheet(demo: [Move], scenes: [Scene]) -> Text {
  require scenes.size == demo.size

  var sheet = ""
  for i, scene in scenes {
    move = demo[i]
    if scene.shortened_from is some(real) {
      shown = length(scene.end - scene.start)
      sheet.add(
        "{place(scene.start)}  line {move.line}: {length(real)} wait shortened to {shown}\n"
      )
    }

    if move.cue is not none and move.act is :result(text) {
      sheet.add("{place(scene.end)}  line {move.line}: \"{text}\" appears on cue\n")
    }

    if i == scenes.size - 1 { sheet.add("{place(scene.end)}  the take ends") }
  }

  sheet
}

// Says how far each cue is from one that could be met, if the cue before it stays where it is.
pub fn missed_cues(demo: [Move], misses: [Miss]) -> Text {
  var text = "no take, as {misses.size.with_noun("cue", "cues")} can't be met"
  for miss in misses {
    move = demo[miss.to - 1]
    cue = move.cue else panic("a miss ends on a cue")
    since = if miss.from == 0 { "the start" } else { "the cue on line {demo[miss.from - 1].line}" }
    what = if move.act is :result(result_text) { "\"{result_text}\"" } else { "the end" }
    text.add("\nline {move.line}: {what} at {place(cue)} ")
    text.add(
      if miss.room < miss.least {
        "leaves too little room: it needs {length(miss.least - miss.room)} more after {since}"
      } else {
        "leaves too much room: {length(miss.room - miss.most)} is left over after {since}, so allow longer reading pauses"
      }
    )
  }

  text
}
