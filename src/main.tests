// These run the real main on a simulated machine. test/ has the commands that start bash.
import extra/tui
import server/scenarios {
  CommandResult, check_all_or_nothing, read_file, run_command, start_command, write_file,
}
import ./fake_shell { run_of }

const build = "run sleep 30000; say Built; sleep 20000; say Live"

fn with_run(scene: fn()) {
  saved = json.encode(run_of("{build}\nwait Built\nwait Live"))
  scenarios.run(main, autostart: false, files: [("run", saved), ("take", "old")], scene)
}

// Replaces the saved run with one of this script, on the fake shell.
fn save_run_of(text: Str, demo: [Text] = []) { write_file("run", json.encode(run_of(text, demo))) }

fn fit_to(text: Str) -> CommandResult {
  write_file("script", text)
  run_command("fit script run -o take")
}

test "a saved run is fitted to new cues" with scenarios {
  with_run(() => {
    expect fit_to("{build}\ncue 6.5 Built\ncue 9 Live\nend 12").exit_code == 0
    expect fit_to("# Second draft\n{build}\ncue 40 Built\ncue 43 Live\nend 45") == CommandResult {
      stderr: """
        0:40.000  line 3: "Built" appears on cue
        0:40.000  line 4: 20s wait shortened to 3s
        0:43.000  line 4: "Live" appears on cue
        0:45.000  the take ends

        """,
    }

    expect (read_file("take") else "").contains(`[43.000000,"m","Live"]`)
  })
}

test "every cue that can't be met is named, and there's no take" with scenarios {
  with_run(() => {
    expect fit_to("{build}\ncue 4 Built\ncue 4.5 Live\nend 14") == CommandResult {
      exit_code: 1,
      stderr: """
        oncue: no take, as 3 cues can't be met
        line 2: "Built" at 0:04.000 leaves too little room: it needs 1.754s more after the start
        line 3: "Live" at 0:04.500 leaves too little room: it needs 0.3s more after the cue on line 2
        line 4: the end at 0:14.000 leaves too much room: 1.5s is left over after the cue on line 3, so allow longer reading pauses

        """,
    }

    expect read_file("take") == "old"

    // The advice is exact.
    expect fit_to("{build}\ncue 5.753 Built\nwait Live").exit_code == 1
    expect fit_to("{build}\ncue 5.754 Built\ncue 6.554 Live\nend 14.554").exit_code == 0
  })
}

test "a cue whose result would be in no frame is named, and there's no take" with scenarios {
  text = "reading 0..0\nrun put Ready^[G^[K; sleep 300\ncue 10 Ready"
  with_run(() => {
    save_run_of(text)
    expect fit_to(text) == CommandResult {
      exit_code: 1,
      stderr: """
        oncue: no take, as 1 cue can't be met
        line 3: "Ready" at 0:10.000 is wiped at once, so allow a reading pause to hold it for

        """,
    }

    expect read_file("take") == "old"
    expect fit_to(text.replace("0..0", "0..1")).exit_code == 0
  })
}

// The results ONE, TWO and SIX come a second apart, and can't be held.
fn fit_three(one: Str, two: Str, last_cue: Str) -> CommandResult {
  command = "sleep 1000; {one}; sleep 1000; {two}; sleep 1000; say SIX"
  text = "typing 200..1000\nrun {command}\nreading 0..0\ncue 4 ONE\ncue 4.9 TWO\ncue {last_cue} SIX"
  save_run_of(text)
  fit_to(text)
}

test "every cue whose result is wiped at once is named" with scenarios {
  with_run(() => {
    expect fit_three("put ONE^[G^[K", "put TWO^[G^[K", "5.8") == CommandResult {
      exit_code: 1,
      stderr: """
        oncue: no take, as 2 cues can't be met
        line 4: "ONE" at 0:04.000 is wiped at once, so allow a reading pause to hold it for
        line 5: "TWO" at 0:04.900 is wiped at once, so allow a reading pause to hold it for

        """,
    }
  })
}

test "wiped results are named along with a cue that comes too soon" with scenarios {
  with_run(() => {
    expect fit_three("put ONE^[G^[K", "put TWO^[G^[K", "5") == CommandResult {
      exit_code: 1,
      stderr: """
        oncue: no take, as 3 cues can't be met
        line 4: "ONE" at 0:04.000 is wiped at once, so allow a reading pause to hold it for
        line 5: "TWO" at 0:04.900 is wiped at once, so allow a reading pause to hold it for
        line 6: "SIX" at 0:05.000 leaves too little room: it needs 0.7s more after the cue on line 5

        """,
    }
  })
}

test "cues that can't be held are met if their results stay" with scenarios {
  with_run(() => {
    expect fit_three("say ONE", "say TWO", "5.8").exit_code == 0
    events = cast.decode(read_file("take") else "").events
    for (result, cue) in [("ONE", 4_000_000), ("TWO", 4_900_000), ("SIX", 5_800_000)] {
      shown = events.first_where(event => event.kind is :output and event.text.contains(result))
      expect shown?.at == cue
    }
  })
}

test "a run of another script is refused" with scenarios {
  with_run(() => {
    differs = "the run was performed differently here, so record it again\n"
    expect fit_to("{build}\nwait Built\nwait Dead").stderr == "oncue: line 3: {differs}"
    expect fit_to("{build}\nwait Built").stderr == "oncue: line 1: {differs}"
    expect fit_to("typing 45..200\n{build}\nwait Built\nwait Live").stderr
      == "oncue: line 2: {differs}"
    expect fit_to("size 90x24\n{build}\nwait Built\nwait Live").exit_code == 2
    expect fit_to("typing 20..130\nreading 0.8..60\n{build}\nwait Built\nwait Live").exit_code == 0
  })
}

test "bad input is refused before anything is run" with scenarios {
  with_run(() => {
    write_file("script", "run a\ncue soon b")
    expect run_command("make script -o take") == CommandResult {
      exit_code: 2,
      stderr: "oncue: line 2: expected a time of at most 100 hours, such as 12.5 or 1:02.500\n",
    }

    write_file("script", build)
    overwrites = CommandResult {
      exit_code: 2,
      stderr: "oncue: the output would overwrite an input\n",
    }

    expect run_command("make script -o script") == overwrites
    expect run_command("record script -o script") == overwrites
    expect run_command("fit script run -o run") == overwrites
    expect run_command("{each("make", "record")} script -o nowhere/out")
      == CommandResult { exit_code: 2, stderr: "oncue: nowhere/out: no such file or folder\n" }
    write_file("takes/first", "")
    expect run_command("make script -o takes").exit_code == 2
    expect run_command("make nothing -o take")
      == CommandResult { exit_code: 2, stderr: "oncue: nothing: no such file or folder\n" }
    expect run_command("fit script take -o other").stderr
      .starts_with("oncue: that isn't a saved run")
  })
}

test "whatever fails, the take is the old one or the new one" with scenarios {
  with_run(() => {
    write_file("script", "{build}\ncue 10 Built\ncue 12 Live")
    check_all_or_nothing("fit script run -o take")
  })
}

fn screen_of(process: scenarios.HostProcess) -> Text {
  var pane = tui.Pane.new(80, 24, 0)
  _ = pane.push(process.terminal_output())
  pane.frame(0).text()
}

test "a take plays in time, and can be interrupted" with scenarios {
  with_run(() => {
    write_file("take", cast.encode(cast.Take {
      columns: 80,
      rows: 24,
      events: [
        cast.Event { at: 5_000_000, kind: :output, text: "Built" },
        cast.Event { at: 5_000_000, kind: :marker, text: "label" },
        cast.Event { at: 9_000_000, kind: :output, text: " Live" },
      ],
    }))

    process = start_command("play take", has_terminal: true)
    scenarios.wait(4990ms)
    expect screen_of(process).trim() == ""
    scenarios.wait(20ms)
    expect screen_of(process).trim() == "Built"
    if each(true, false) {
      expect process.wait_for_exit(4s) == 0
      expect screen_of(process).trim() == "Built Live"
    } else {
      process.signal(:int)
      expect process.wait_for_exit(1s) == 130
      expect screen_of(process).trim() == "Built"
      expect process.terminal_output().ends_with("\u{1b}[?25h")
    }
  })
}

test "a take isn't played on a terminal that's too small for its marks" with scenarios {
  with_run(() => {
    expect fit_to("{build}\nwait Built\nwait Live").exit_code == 0
    process = start_command("play take", has_terminal: true)
    expect process.wait_for_exit(1s) == 2
    expect screen_of(process).trim() == "oncue: this take needs a terminal of 80x25 or more"
    expect run_command("play run").stderr == "oncue: line 1: that isn't a take that oncue made\n"
  })
}

type Tenths = Int where 1 <= it <= 300

fn seconds(tenths: Int) -> Text { "{tenths / 10}.{tenths % 10}" }

// The limits between these cues are worked out by hand. The first needs 5.754s and may wait for any
// time. The 20s wait for the second may shrink to 0.8s, or follow a hold of up to 8s. Then there's
// only the closing pause.
test "whatever the cues, the user gets a take, or else is told just the lines that are at fault" (
  gaps: (Tenths, Tenths, Tenths),
) with scenarios {
  with_run(() => {
    (built, live, end) = (gaps.0, gaps.0 + gaps.1, gaps.0 + gaps.1 + gaps.2)
    outcome =
      fit_to("{build}\ncue {seconds(built)} Built\ncue {seconds(live)} Live\nend {seconds(end)}")
    faults = [gaps.0 < 58, not 8 <= gaps.1 <= 280, not 8 <= gaps.2 <= 80]
    if faults.has(true) {
      expect outcome.exit_code == 1 and read_file("take") == "old"
      expect [2, 3, 4].map(line => outcome.stderr.contains("\nline {line}: ")) == faults
    } else {
      expect outcome.exit_code == 0
      events = cast.decode(read_file("take") else "").events
      expect events.first_where(event => event.kind is :marker and event.text == "Live")?.at
        == live * 100_000
      expect events.last()?.at == end * 100_000
    }
  })
}

// A result that takes a second to come, and whose cue is `gap` tenths after the one before.
data Cued { gap: Gap, is_wiped: Bool, can_be_held: Bool }
type Gap = Int where 1 <= it <= 35
type Cues = List<Cued> where 1 <= it.size <= 4

// A wait may shrink to 0.8s. It may follow a hold of up to 2s, or of at least 1s on a wiped result.
test "one refusal tells every fault of either kind, in order, and counts each cue once" (cues: Cues)
    with scenarios {
  var text = "run demo\ncue 10 Go\n", demo: List<Text> = ["say Go"]
  var faults = List<Text>(), count = 0, time = 100, least = 8, most = 90
  for i, cue in cues {
    time += cue.gap
    demo.extend(["sleep 1000", if cue.is_wiped { "put R{i}^[G^[K" } else { "say R{i}" }])
    text.add("reading {if cue.can_be_held { "1..2" } else { "0..0" }}\ncue {seconds(time)} R{i}\n")

    (name, known) = ("line {4 + 2 * i}: \"R{i}\" at 0:{seconds(time)}00", faults.size)
    if cue.gap < least { faults.push("{name} leaves too little room") }
    if cue.gap > most { faults.push("{name} leaves too much room") }
    if cue.is_wiped and not cue.can_be_held { faults.push("{name} is wiped at once") }
    if faults.size > known { count += 1 }
    least = if cue.is_wiped and cue.can_be_held { 18 } else { 8 }
    most = if cue.can_be_held { 30 } else { 10 }
  }

  with_run(() => {
    save_run_of(text, demo)
    outcome = fit_to(text)
    expect outcome.exit_code == min(count, 1)
    if count == 0 { return }
    lines = outcome.stderr.lines()
    expect lines[0] == "oncue: no take, as {count.with_noun("cue", "cues")} can't be met"
    expect lines.size == 1 + faults.size
    for i, fault in faults { expect lines[1 + i].starts_with(fault) }
  })
}

// Here the pause before the key keeps the wipe out of the frame at the cue, if it gets any time.
test "a result isn't called wiped if the pace that follows it would show it" with scenarios {
  command = "put ONE; sleep 5; put ^[G^[K; key; sleep 1000; say TWO"
  text = "run {command}\nreading 0..0\ncue 20 ONE\nreading 0..8\npress x\ncue"
  (cue, is_named) = each(("20.5", false), ("20.8", true), ("22", false), ("35", false))
  with_run(() => {
    save_run_of("{text} {cue} TWO")
    outcome = fit_to("{text} {cue} TWO\nend 99")
    expect outcome.exit_code == 1 and outcome.stderr.contains("the end at 1:39.000")
    expect outcome.stderr.contains("is wiped at once") == is_named
  })
}

test "cues lists each cue's time, and how the script writes it" with scenarios {
  with_run(() => {
    write_file("script", "run a\ncue 4.5s A\nwait B\ncue 1:02 C\nend 1:00:00")
    expect run_command("cues script") == CommandResult {
      stdout: "0:04.500  line 2: 4.5s\n1:02.000  line 4: 1:02\n60:00.000  line 5: 1:00:00\n",
    }
  })
}

test "one message names every plain time that's out of order" with scenarios {
  command = each("make script -o take", "fit script run -o take", "cues script")
  with_run(() => {
    write_file("script", "run a\ncue 5 A\ncue 3 B\ncue 4 C\nend 4")
    expect run_command(command) == CommandResult {
      exit_code: 2,
      stderr: """
        oncue: 2 cues can't be placed
        line 3: 3 is at 0:03.000, but has to be later than the cue before it, at 0:05.000 on line 2
        line 5: 4 is at 0:04.000, but has to be later than the cue before it, at 0:04.000 on line 4

        """,
    }

    write_file("script", "run sh app.sh\ncue 5 one\ncue 4 two\ncue 6 three\nend 6")
    expect run_command(command).stderr.starts_with("oncue: 2 cues can't be placed\n")
    expect read_file("take") == "old"
  })
}

const voice = """
  1
  00:00:01,000 --> 00:00:03,500
  One command runs the tests.

  2
  00:00:04,000 --> 00:00:06,000
  <i>All green!</i> Now we
  ship it –

  3
  00:00:07,000 --> 00:00:09,000
  and we’re live.
  """

const retake = """
  WEBVTT

  NOTE all green was rushed in the first take

  intro
  00:00.500 --> 00:03.000 align:start
  <v Ann>One command runs the tests.

  00:03.000 --> 00:08.000
  The tests are <00:04.200>all green, so <00:05.700>ship it &amp; relax.

  00:08.000 --> 00:11.000
  Ship it, and <00:00:09.400>we're live.
  """

const launch = """
  typing 200..1000 wpm
  reading 0.2..8s
  timeout 3s
  run say 3 passed; sleep 300; say Uploading; sleep 300; say Live at
  cue "all green" 3 passed
  cue "SHIP it, and" Uploading
  cue "we're live"+0.25 Live at
  end narration+1
  """

fn narrated(command: Str, text: Str, narration: Str) -> CommandResult {
  write_file("script", text)
  write_file("voice", narration)
  run_command("{command} --narration voice")
}

test "phrases are placed in SRT" with scenarios {
  with_run(() => {
    expect narrated("cues script", launch, "\u{feff}" + voice.replace("\n", "\r\n"))
      == CommandResult {
        stdout: """
          0:04.000  line 5: "all green"
          0:05.333  line 6: "SHIP it, and" (estimated)
          0:07.916  line 7: "we're live"+0.25 (estimated)
          0:10.000  line 8: narration+1

          """,
      }
  })
}

test "phrases are picked, shifted and mixed with plain times in WebVTT" with scenarios {
  text = """
    run touch ran
    cue "the tests"#1-0.5 A
    cue "the tests"#2 B
    cue 4.5 C
    cue "it relax" D
    wait E
    cue "ship it"#2 F
    end "live"+2
    """

  with_run(() => {
    expect narrated("cues script", text, retake) == CommandResult {
      stdout: """
        0:01.500  line 2: "the tests"#1-0.5 (estimated)
        0:03.000  line 3: "the tests"#2
        0:04.500  line 4: 4.5
        0:06.466  line 5: "it relax" (estimated)
        0:08.000  line 7: "ship it"#2
        0:12.200  line 8: "live"+2 (estimated)

        """,
    }
  })
}

test "a phrase that's said again after a dash needs a #" with scenarios {
  narration = """
    1
    00:00:01,000 --> 00:00:04,000
    Tests pass—ship it.

    2
    00:00:10,000 --> 00:00:12,000
    Ship it again.
    """

  with_run(() => {
    expect narrated("cues script", "run echo one\ncue \"ship it\" one", narration)
      == CommandResult {
        exit_code: 2,
        stderr: """
          oncue: 1 cue can't be placed
          line 2: "ship it" is said 2 times, so pick one with #: at 0:02.500, 0:10.000

          """,
      }
  })
}

test "repeats are counted after dashes, line breaks and entities" with scenarios {
  text = """
    run sh app.sh
    cue "ship it"#1 A
    cue "ship it"#2 B
    cue "ship it"#3 C
    cue "we're well-known" D
    cue "ship it"#4 E
    """

  narration = """
    1
    00:00:01,000 --> 00:00:04,000
    Tests pass—ship it.

    2
    00:00:05,000 --> 00:00:07,000
    &quot;Ship it&quot;

    3
    00:00:08,000 --> 00:00:11,000
    Now<br>ship it.

    4
    00:00:12,000 --> 00:00:14,000
    &lrm;We&#39;re well-known...ship it.
    """

  with_run(() => {
    expect narrated("cues script", text, narration) == CommandResult {
      stdout: """
        0:02.500  line 2: "ship it"#1 (estimated)
        0:05.000  line 3: "ship it"#2
        0:09.000  line 4: "ship it"#3 (estimated)
        0:12.000  line 5: "we're well-known"
        0:13.000  line 6: "ship it"#4 (estimated)

        """,
    }
  })
}

test "one message has every cue that can't be placed, and nothing else is done" with scenarios {
  text = """
    run touch ran
    cue "one command"-1 A
    cue "all red" B
    cue "ship it" C
    cue "we're live" D
    cue "all green" E
    cue "relax" F
    cue "live"#2 G
    end narration+100:00:00
    """

  command = each("make script -o take", "fit script run -o take", "cues script")
  with_run(() => {
    expect narrated(command, text, retake) == CommandResult {
      exit_code: 2,
      stderr: """
        oncue: 6 cues can't be placed
        line 2: "one command"-1 is 0.5s before the start
        line 3: "all red" isn't said
        line 4: "ship it" is said 2 times, so pick one with #: at 0:05.700, 0:08.000
        line 6: "all green" is at 0:04.200, but has to be later than the cue before it, at 0:09.400 on line 5
        line 8: "live"#2 is said only 1 time
        line 9: narration+100:00:00 is at 6000:11.000, which is over 100 hours

        """,
    }

    expect read_file("take") == "old"
  })
}

test "subtitles that are missing or bad are refused" with scenarios {
  command = each("make script -o take", "fit script run -o take", "cues script")
  with_run(() => {
    backward = voice.replace("04,000 --> 00:00:06", "06,000 --> 00:00:04")
    expect narrated(command, each(launch, build), backward) == CommandResult {
      exit_code: 2,
      stderr: "oncue: voice: line 6: this subtitle ends before it starts\n",
    }

    expect run_command("{command} --narration nothing")
      == CommandResult { exit_code: 2, stderr: "oncue: nothing: no such file or folder\n" }
    write_file("script", "run a\ncue 1 A\nend narration+5")
    expect run_command(command) == CommandResult {
      exit_code: 2,
      stderr: "oncue: line 3: narration+5 needs the subtitles, so give --narration FILE\n",
    }
  })
}

test "a take doesn't overwrite the subtitles" with scenarios {
  with_run(() => {
    expect narrated("{each("make script", "fit script run")} -o ./voice", launch, voice)
      == CommandResult { exit_code: 2, stderr: "oncue: the output would overwrite an input\n" }
    expect read_file("voice") == voice
  })
}

// The script, with the times that `cues` prints in place of those that it has.
fn with_times_written_in(text: Str, listing: Str) -> Text {
  var plain: Text = text
  for line in listing.lines() {
    (time, some(rest)) = line.cut(' ') else panic("not a listing")
    written = (rest.cut_text(": ").1 else panic("not a listing")).trim_suffix(" (estimated)")
    plain = plain.replace(written, time)
  }

  plain
}

test "one run serves any narration, and gives the take that the listed times would" with scenarios {
  with_run(() => {
    save_run_of(launch)
    narration = each(voice, retake)
    plain = with_times_written_in(launch, narrated("cues script", launch, narration).stdout)
    expect narrated("fit script run -o spoken", launch, narration).exit_code == 0
    expect fit_to(plain).exit_code == 0
    expect read_file("spoken") == read_file("take")
  })
}

test "a cue sheet quotes each phrase, and marks estimates" with scenarios {
  with_run(() => {
    save_run_of(launch)
    text = launch.replace(`"SHIP it, and"`, "8")
    expect narrated("fit script run -o take", text, retake) == CommandResult {
      stderr: """
        0:04.200  line 5: "3 passed" appears on cue with "all green"
        0:08.000  line 6: "Uploading" appears on cue
        0:09.650  line 7: "Live at" appears on cue with "we're live"+0.25
        0:12.000  the take ends with narration+1

        """,
    }

    expect narrated("fit script run -o take", launch, voice).stderr.lines()[2]
      == `0:07.916  line 7: "Live at" appears on cue with "we're live"+0.25 (estimated)`
  })
}

// This run was recorded from a script with no phrases.
test "a refusal quotes each phrase, and marks estimates" with scenarios {
  text = "{build}\ncue \"and we're\" Built\ncue \"we're\" Live\nend narration+9"
  with_run(() => {
    expect narrated("fit script run -o take", text, voice) == CommandResult {
      exit_code: 1,
      stderr: """
        oncue: no take, as 2 cues can't be met
        line 3: "Live" at 0:07.666 with "we're" (estimated) leaves too little room: it needs 0.134s more after the cue on line 2 with "and we're"
        line 4: the end at 0:18.000 with narration+9 leaves too much room: 2.334s is left over after the cue on line 3 with "we're" (estimated), so allow longer reading pauses

        """,
    }
  })
}

// These were made before there was an --exact-size.
const old_script: [u8] = embed "../test/old/demo.cue"
const old_run: [u8] = embed "../test/old/demo.run"
const old_take: [u8] = embed "../test/old/demo.cast"

test "an old run gives byte for byte the take that it gave then" with scenarios {
  with_run(() => {
    write_file("run", old_run)
    expect fit_to(old_script.utf8_lossy()).exit_code == 0
    expect read_file("take") == old_take.utf8_lossy()
  })
}

fn saved_take(name: Str) -> cast.Take {
  cast.decode(read_file(name) else "") catch _ { panic("not a take") }
}

test "an old run serves with --exact-size too" with scenarios {
  with_run(() => {
    write_file("run", old_run)
    tall = fit_to(old_script.utf8_lossy())
    expect run_command("fit script run --exact-size -o exact") == tall
    expect (saved_take("exact").columns, saved_take("exact").rows) == (40, 2)
    expect (read_file("exact") else "").contains(">> 2.1s wait shortened to 0.8s")
  })
}

test "--exact-size gives the script's size, or else 80 by 24" with scenarios {
  (line, size) = each(("size 40x2", (40, 2)), ("size 500x200", (500, 200)), ("", (80, 24)))
  with_run(() => {
    text = "{line}\nrun say A\ncue 3 A"
    save_run_of(text)
    write_file("script", text)
    expect run_command("fit script --exact-size run -o take").exit_code == 0
    expect (saved_take("take").columns, saved_take("take").rows) == size
  })
}

const dashboard = """
  typing 200..1000 wpm
  reading 1..8s
  run demo
  cue "all green" All systems go
  type bye
  end narration+1
  """

test "with a narration, an exact-size take has the screen's top and bottom rows on cue"
    with scenarios {
  demo: List<Text> = ["put ^[2J^[HDashboard^[24;1HAll systems go", "ask"]
  with_run(() => {
    save_run_of(dashboard, demo)
    tall = narrated("fit script run -o tall", dashboard, voice)
    expect narrated("fit script run --exact-size -o exact", dashboard, voice) == tall
    expect (saved_take("tall").rows, saved_take("exact").rows) == (25, 24)

    var pane = tui.Pane.new(80, 24, 0)
    for event in saved_take("exact").events {
      if event.kind is :output and event.at <= 4_000_000 { _ = pane.push(event.text) }
    }

    expect pane.frame(0).text().trim_end() == "Dashboard{"\n".repeat(23)}All systems go"
  })
}

test "only make and fit take --exact-size, and it has no value" with scenarios {
  command = each(
    "record script --exact-size -o take",
    "cues script --exact-size",
    "fit script run --exact-size=80x24 -o take",
  )

  with_run(() => {
    write_file("script", "{build}\nwait Built\nwait Live")
    outcome = run_command(command)
    expect outcome.exit_code == 2 and outcome.stderr.contains("--exact-size")
    expect read_file("take") == "old"
  })
}

// Plays the take in a window of 80 by 24, and then prints the viewer's prompt.
fn screen_after_playing(size: Str, option: Str) -> List<Text> {
  text = "size {size}\nrun demo\ncue 4 Bottom"
  demo: List<Text> = ["put ^[2J^[HTop^[99HBottom^[2H"]
  save_run_of(text, demo)
  write_file("script", text)
  expect run_command("fit script run -o take{option}").exit_code == 0

  process = start_command("play take", has_terminal: true)
  expect process.wait_for_exit(10s) == 0
  var pane = tui.Pane.new(80, 24, 0)
  _ = pane.push(process.terminal_output() + "me>")
  pane.frame(0).text().trim_end().lines().map(row => copy row)
}

test "an exact-size take plays in a window of just its size, and all its rows stay" with scenarios {
  with_run(() => {
    rows = screen_after_playing("80x24", " --exact-size")
    expect rows.size == 24 and rows[..2] == ["Top", "$ me>"] and rows[23] == "Bottom"
  })
}

test "the viewer's prompt goes below the demo's screen, if the window has room" with scenarios {
  with_run(() => {
    expect screen_after_playing("80x3", each(" --exact-size", "")) == ["Top", "$", "Bottom", "me>"]
  })
}
