// A shell for tests, in simulated time. A command is a list of steps with semicolons between them:
// `say TEXT` prints a line, `put TEXT` prints with no newline, `sleep MS` waits, `ask` reads a line
// and `key` a key. In a text, ^ stands for Escape and | for a newline. The command `demo` runs
// the steps that the shell was given, so they aren't echoed, and may hold any bytes.
import sim
import tasks
import ./moves
import ./performer { Shell, Trouble }
import ./run { Run }
import ./script
import ./session

pub type FakeShell {
  pub keys: List<u8> = [],
  pub printed: List<u8> = [],
  pub commands: List<Text> = [],  // The lines that the shell itself has run.
  pub start_delay: Duration = 0s,  // How long it takes to start a command. It loses keys meanwhile.
  pub prompt_delay: Duration = 0s,  // How long it takes to prompt, once a command has ended.
  pub lag: Duration = 0s,  // How late the end of a command is seen.
  unseen_until: MonotonicTime? = none,
  read_size: Size = 4096,
  demo: List<Text> = [],
  output: List<u8> = [],
  line: List<u8> = [],
  steps: List<Text> = [],
  wake: MonotonicTime? = none,
  is_busy: Bool = true,
  awaits_receipt: Bool = false,
  owes_prompt: Bool = false,
  prompts: Int = 0,
}

pub fn FakeShell.new(read_size: Size = 4096, take demo: List<Text> = []) -> FakeShell {
  FakeShell { read_size, demo }
}

pub FakeShell is Shell {
  fn send(edit self, bytes: [u8]) -> Shell.send {
    if bytes.ends_with(session.receipt_end) {
      @awaits_receipt = false
      return :sent
    }

    @keys.extend(bytes)
    if @awaits_receipt { return :sent }
    if @steps.first() is some("key") {
      _ = @steps.remove(0)
    } else if bytes == "\r".bytes {
      @output.extend("\r\n")
      line = replace(edit @line, []).utf8_lossy()
      if @steps.first() is some("ask") {
        _ = @steps.remove(0)
      } else if not @is_busy {
        @steps = if line == "demo" { @demo } else { line.split(';').map(step => copy step.trim()) }
        @steps.insert(0, "put ^]{session.command_beacon}\u{7}")
        @steps.insert(0, "sleep {@start_delay.ms()}")
        @is_busy = true
        @commands.push(line)
      }
    } else {
      @line.extend(bytes)
      @output.extend(bytes)
    }

    :sent
  }

  fn receive(edit self, limit: Duration) -> Shell.receive {
    deadline = Clock.monotonic() + limit
    loop {
      @work()
      if @unseen_until is some(time) and Clock.monotonic() >= time { @unseen_until = none }
      if not @output.is_empty() and @unseen_until is none {
        rest = @output.split_off(min(@read_size, @output.size))
        @printed.extend(@output)
        return :output(replace(edit @output, rest))
      }

      if @steps.first() is some("exit") { return :closed }
      if Clock.monotonic() >= deadline { return :quiet }
      _ = tasks.sleep(min(@unseen_until else @wake else deadline, deadline) - Clock.monotonic())
    }
  }
}

// Runs the command until it has to wait.
fn FakeShell.work(edit self) {
  while (@is_busy or @owes_prompt) and not @awaits_receipt {
    if @wake is some(wake) and Clock.monotonic() < wake { return }
    @wake = none
    if @owes_prompt {
      @prompts += 1
      @output.extend("$ \u{1b}]{session.prompt_beacon};{@prompts};0\u{7}")
      @owes_prompt = false
      continue
    }

    if @steps.first() is some("ask" | "key" | "exit") { return }
    if @steps.is_empty() {
      // The keys are thrown away until the receipt, but any that come after it are the shell's.
      @output.extend("\u{1b}]{session.end_beacon};{@prompts}\u{7}")
      @awaits_receipt = true
      @line.clear()
      @unseen_until = Clock.monotonic() + @lag
      @is_busy = false
      @owes_prompt = true
      @wake = Clock.monotonic() + @prompt_delay
      continue
    }

    step = @steps.remove(0)
    (word, rest) = step.cut(' ')
    text = (rest else "").replace("^", "\u{1b}").replace("|", "\r\n")
    match word {
      "say" => @output.extend("{text}\r\n")
      "put" => @output.extend(text)
      "sleep" => @wake = Clock.monotonic() + (text.to_int() else panic("not a number")) * 1ms
      else => panic("no such step")
    }
  }
}

pub fn perform_script(text: Str) -> Run {
  demo = script.parse(text).script
  performer.perform(moves.spell_out(demo), demo.columns, demo.rows)
}

// Performs the script on a new fake shell, in exact time.
pub fn run_of(text: Str, demo: [Text] = [], read_size: Size = 4096) -> Run {
  sim.set_max_delay(0ms)
  with Shell = FakeShell.new(read_size, copy demo) { perform_script(text) }
}

// How many milliseconds the last of these lines waited for its result, or none if it never came.
// The lines follow `run demo`, on a screen of 40 columns.
pub fn wait_for(lines: Str, demo: [Text], read_size: Size = 4096, rows: Int = 6) -> Int? {
  recorded = run_of("size 40x{rows}\nrun demo\n{lines}", demo, read_size) catch trouble {
    if trouble is Trouble { problem: :ended_silently, .. } { return none }
    fail trouble
  }

  (try recorded.clips.last_where(clip => clip.act is :result(_))).length / 1000
}
