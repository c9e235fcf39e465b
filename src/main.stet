import cli
import io
import json
import sockets
import system
import extra/tui
import ./cast
import ./film { Layout }
import ./moves
import ./performer { Shell }
import ./placing { Placed }
import ./player
import ./promises
import ./report
import ./run { Run }
import ./script { Cue, Draft, Script }
import ./shell { Bash }
import ./speech { Narration }
import ./subtitles
import ./timeline { Footage, Scene }
import ./visibility

// Performs a real terminal demo, and fits its pace to a voice-over.
type Command =
  | make(script: cli.File, TakeOptions)                // perform the script, and fit it to its cues
  | record(script: cli.File, RunOptions)               // only perform it, and save the real run
  | fit(script: cli.File, run: cli.File, TakeOptions)  // fit a saved run to the script's cues
  | cues(script: cli.File, CueOptions)                 // list the cues' times, and run nothing
  | play(file: cli.File)                               // play a take in this terminal

data TakeOptions {
  out: cli.File,         // where to save the take
  narration: cli.File?,  // the subtitles that the script quotes, in SRT or WebVTT
  exact_size: Bool,      // give the take just the script's size, with no extra row for marks
}

fn TakeOptions.layout(self) -> Layout {
  if @exact_size { :exact_size } else { :mark_row }
}

data CueOptions {
  narration: cli.File?,  // the subtitles that the script quotes, in SRT or WebVTT
}

data RunOptions {
  out: cli.File,  // where to save the run
}

Command is cli.Cli
TakeOptions is cli.Cli { out as "-o --out TAKE", narration as "--narration FILE" }
CueOptions is cli.Cli { narration as "--narration FILE" }
RunOptions is cli.Cli { out as "-o --out RUN" }

// Why the program stops, which is already in the user's words.
data Stop { code: Code, message: Text }

table Code    | number: u8 {
  missed_cues | 1
  bad_input   | 2
  demo_failed | 3
}

// No take is made without the claims of `save_take`.
claim never uses cast.encode except [save_take]

// Nor is one made from a script that doesn't have its placed cues written in.
claim before save_take(demo, cues, _, _, _) {
  any place_cues(_, _) returned placed {
    placed == cues
      and any placing.write_in(_, times) returned timed { times == cues and timed == demo }
  }
}

fn main() -> u8 {
  command = cli.read<Command>("oncue") catch e { return cli.report(e) }
  (code, received) = sockets.until_signal([:int, :term, :hup], 5s, () => exit_code_of(command))
  if received is some(signal) { Signals.exit_with_signal(signal) }
  code
}

fn exit_code_of(command: Command) -> u8 {
  obey(command) catch e {
    stop = match e {
      Stop(stop) => stop
      io.Error(failure) => Stop { code: :bad_input, message: failure.unquoted().text() }
    }

    io.print_error("oncue: {stop.message}")
    return stop.code.number
  }

  0
}

fn obey(command: Command) {
  match command {
    :make(script_file, options) =>
      make(script_file.path(), options.narration?.path(), options.layout(), options.out.path())
    :record(script_file, options) => record(script_file.path(), options.out.path())
    :fit(script_file, run_file, options) => fit(
      script_file.path(),
      run_file.path(),
      options.narration?.path(),
      options.layout(),
      options.out.path(),
    )
    :cues(script_file, options) => list_cues(script_file.path(), options.narration?.path())
    :play(take_file) => play(take_file.path())
  }
}

fn make(script_path: Path, narration_path: Path?, layout: Layout, take_path: Path) {
  // No command runs until every cue is placed.
  claim before perform(_) { place_cues returned _ }
  claim never uses programs except [perform]

  refuse_to_overwrite([script_path, narration_path], take_path)
  (demo, cues) = read_timed_script(script_path, narration_path)
  check_writable(take_path)
  save_take(demo, cues, perform(demo), layout, take_path)
}

fn record(script_path: Path, run_path: Path) {
  refuse_to_overwrite([script_path], run_path)
  demo = read_script(script_path).script
  check_writable(run_path)
  io.save(run_path, json.encode(perform(demo)))
}

fn fit(script_path: Path, run_path: Path, narration_path: Path?, layout: Layout, take_path: Path) {
  refuse_to_overwrite([script_path, run_path, narration_path], take_path)
  (demo, cues) = read_timed_script(script_path, narration_path)
  save_take(demo, cues, read_run(run_path, demo), layout, take_path)
}

fn list_cues(script_path: Path, narration_path: Path?) {
  claim never uses programs

  draft = read_script(script_path)
  for cue in place_cues(draft.cues, narration_path) { Console.print(report.listing(cue)) }
}

fn play(take_path: Path) {
  recording = cast.decode(io.read_text(take_path)) catch cast.NotATake(e) {
    fail Stop { code: :bad_input, message: "line {e.line}: that isn't a take that oncue made" }
  }

  // On a smaller terminal, rows would land on each other, and on the marks.
  if Terminal.size(:output) is :ok(columns, rows)
      and (columns < recording.columns or rows < recording.rows) {
    fail Stop {
      code: :bad_input,
      message: "this take needs a terminal of {recording.columns}x{recording.rows} or more",
    }
  }

  player.play(recording)
}

fn save_take(demo: Script, cues: [Placed], recorded: Run, layout: Layout, path: Path) {
  proved require recorded.columns == demo.columns and recorded.rows == demo.rows
  spec footage = Footage {
    demo: moves.spell_out(demo),
    clips: recorded.clips,
    fleeting: visibility.fleeting_results(moves.spell_out(demo), recorded),
  }

  spec blank = tui.Pane.new(recorded.columns, recorded.rows, 0)

  // Nothing is saved unless every cue is met, and none was found to be unseen.
  claim before io.save(_, _, _) {
    any timeline.lay_out(_, _) returned :scenes(scenes) {
      timeline.are_the_unseen([], footage.demo, scenes, blank)
    }
  }

  // What's saved is a take of this run, which keeps the promises of this script.
  claim before io.save(_, contents, _) {
    any timeline.lay_out(_, _) returned :scenes(scenes) {
      timeline.is_timeline(scenes, footage)
        and promises.are_kept(scenes, demo, footage.fleeting)
        and any cast.encode(recording) returned text {
          contents == text.bytes and film.is_take_of(recording.events, scenes, blank, layout)
        }
    }
  }

  // It has just the script's size if that's asked for, and otherwise one more row.
  claim before io.save(_, contents, _) {
    any cast.encode(recording) returned text {
      contents == text.bytes
        and recording.columns == demo.columns
        and recording.rows == if layout is :exact_size { demo.rows } else { demo.rows + 1 }
    }
  }

  claim if succeeds { io.save returned _ }

  // A refusal needs times that can't be met, or a cue that can't be held and whose result is wiped.
  claim if fails Stop(_) {
    (every scenes: List<Scene> { not timeline.is_timeline(scenes, footage) })
      or timeline.hides_a_result(footage, blank)
  }

  demo_moves = moves.spell_out(demo)
  scenes = match timeline.lay_out(demo_moves, recorded) {
    :scenes(all) => all
    :refused(misses, unseen) => fail Stop {
      code: :missed_cues,
      message: report.refusal(demo_moves, misses, unseen, cues),
    }
  }

  prove timeline.is_timeline(scenes, footage)
  proof promises.every_timeline_keeps_them(scenes, demo, footage)
  io.save(
    path,
    cast.encode(film.shoot(demo_moves, scenes, recorded.columns, recorded.rows, layout)),
  )
  io.print_error(report.cue_sheet(demo_moves, scenes, cues))
}

fn refuse_to_overwrite(inputs: [Path?], output: Path) {
  for input in inputs {
    if input is some(path) and io.is_same_file(path, output) {
      fail Stop { code: :bad_input, message: "the output would overwrite an input" }
    }
  }
}

data OnlyTrying {}

// A demo can be slow or hard to repeat, so this begins a save and abandons it, before anything
// runs. A pipe or a device can't be tried in this way.
fn check_writable(path: Path) {
  if io.stat(path)?.kind is some(:folder) { fail io.error(path, :is_folder) }
  io.save_with(path, _ => fail OnlyTrying {}) catch e {
    if e is io.Error(failure) and failure.reason is not :invalid { fail failure }
  }
}

fn read_script(path: Path) -> Draft {
  script.parse(io.read_text(path)) catch script.Mistake(mistake) {
    fail Stop { code: :bad_input, message: "line {mistake.line}: {mistake.problem.message}" }
  }
}

// A script with only plain times needs no subtitles.
fn read_narration(cues: [Cue], given: Path?) -> Narration {
  path = given else {
    cue = cues.first_where(each => each.time is not :plain(_))
      else return Narration { words: [], end: 0 }
    fail Stop {
      code: :bad_input,
      message: "line {cue.line}: {cue.written} needs the subtitles, so give --narration FILE",
    }
  }

  subtitles.parse(io.read_text(path)) catch subtitles.Mistake(mistake) {
    fail Stop {
      code: :bad_input,
      message: "{path}: line {mistake.line}: {mistake.problem.message}",
    }
  }
}

fn place_cues(cues: [Cue], narration_path: Path?) -> List<Placed> {
  claim if succeeds {
    any placing.place(asked, _) returned :placed(all) { asked == cues and all == result }
  }

  match placing.place(cues, read_narration(cues, narration_path)) {
    :placed(all) => all
    :refused(faults) => fail Stop { code: :bad_input, message: report.unplaced(faults) }
  }
}

// Returns the script with its times written in, and the cues that they came from.
fn read_timed_script(script_path: Path, narration_path: Path?) -> (Script, List<Placed>) {
  draft = read_script(script_path)
  cues = place_cues(draft.cues, narration_path)
  (placing.write_in(draft.script, cues), cues)
}

// Refuses a saved run that isn't one of this script.
fn read_run(path: Path, demo: Script) -> Run {
  claim if succeeds { result.columns == demo.columns and result.rows == demo.rows }

  recorded = json.decode_saved<Run>(io.read(path)) catch json.Error(e) {
    fail Stop { code: :bad_input, message: "that isn't a saved run: {e}" }
  }

  if (recorded.columns, recorded.rows) != (demo.columns, demo.rows) {
    fail Stop { code: :bad_input, message: "the run has another size, so record it again" }
  }

  demo_moves = moves.spell_out(demo)
  if recorded.first_difference(demo_moves) is some(at) {
    line = demo_moves[min(at, demo_moves.size - 1)].line
    fail Stop {
      code: :bad_input,
      message: "line {line}: the run was performed differently here, so record it again",
    }
  }

  recorded
}

fn perform(demo: Script) -> Run {
  claim if succeeds { result.columns == demo.columns and result.rows == demo.rows }

  demo_moves = moves.spell_out(demo)
  bash = Bash.start(demo.columns, demo.rows) catch e {
    fail Stop { code: :demo_failed, message: "bash didn't start: {e.reason}" }
  }

  with Shell = bash {
    recorded = performer.perform(demo_moves, demo.columns, demo.rows) catch trouble {
      bash.hang_up()
      fail Stop { code: :demo_failed, message: describe(trouble) }
    }

    bash.hang_up()
    recorded
  }
}

fn describe(trouble: performer.Trouble) -> Text {
  var message = "line {trouble.line}: {trouble.problem.message}\nThe screen showed:"
  for row in trouble.screen.lines() { message.add("\n  | {row}") }
  message
}
