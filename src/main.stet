import cli
import io
import json
import sockets
import system
import ./moves { Move }
import ./performer { Shell }
import ./run { Run }
import ./script { Script }
import ./shell { Bash }

// Performs a real terminal demo, and fits its pace to a voice-over.
type Command =
  | record(script: cli.File, Record)  // perform the script, and save the real run

data Record {
  out: cli.File,  // where to save the run
}

Command is cli.Cli
Record is cli.Cli { out as "-o --out RUN" }

// Why the program stops, which is already in the user's words.
data Stop { code: Code, message: Text }

table Code    | number: u8 {
  bad_input   | 2
  demo_failed | 3
}

fn main() -> u8 {
  command = cli.read<Command>("oncue") catch e { return cli.report(e) }
  (code, received) = sockets.until_signal([:int, :term, :hup], 5s, () => exit_code_of(command))
  if received is some(signal) { Signals.exit_with_signal(signal) }
  code
}

fn exit_code_of(command: Command) -> u8 {
  obey(command) catch e {
    stop = match e {
      Stop(stop) => stop
      io.Error(failure) => Stop { code: :bad_input, message: failure.unquoted().text() }
    }

    io.print_error("oncue: {stop.message}")
    return stop.code.number
  }

  0
}

fn obey(command: Command) {
  match command {
    :record(script_file, options) => record(script_file.path(), options.out.path())
  }
}

fn record(script_path: Path, run_path: Path) {
  refuse_to_overwrite(script_path, run_path)
  demo = read_script(script_path)
  io.save(run_path, json.encode(perform(demo, moves.spell_out(demo))))
}

fn refuse_to_overwrite(input: Path, output: Path) {
  if io.is_same_file(input, output) {
    fail Stop { code: :bad_input, message: "the output would overwrite an input" }
  }
}

fn read_script(path: Path) -> Script {
  script.parse(io.read_text(path)) catch script.Mistake(mistake) {
    fail Stop { code: :bad_input, message: "line {mistake.line}: {mistake.problem.message}" }
  }
}

fn perform(demo: Script, demo_moves: [Move]) -> Run {
  bash = Bash.start(demo.columns, demo.rows) catch e {
    fail Stop { code: :demo_failed, message: "bash didn't start: {e.reason}" }
  }

  with Shell = bash {
    recorded = performer.perform(demo_moves, demo.columns, demo.rows) catch trouble {
      bash.hang_up()
      fail Stop { code: :demo_failed, message: describe(trouble) }
    }

    bash.hang_up()
    recorded
  }
}

fn describe(trouble: performer.Trouble) -> Text {
  var message = "line {trouble.line}: {trouble.problem.message}\nThe screen showed:"
  for row in trouble.screen.lines() { message.add("\n  | {row}") }
  message
}
