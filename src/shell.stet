// The real terminal: an interactive bash on a pseudo-terminal.
import exec
import net
import tasks
import ./performer { Shell }
import ./script { Columns, Rows }
import ./session

pub type Bash { child: exec.Child, terminal: net.ConnId }

pub data NotStarted { reason: Text }

// Prints the end beacon, and throws away keys that the command didn't read, which bash would
// otherwise run as a command. Those all come before the watcher's receipt for this beacon, however
// late that is. `read` only prints the beacon once it has turned the echo off. This runs in a
// subshell, whose process id tells its receipt from any other.
const discard_keys = """
  oncue_end=$'\\e]{session.end_beacon};'$BASHPID$'\\a'
  while IFS= read -rs -p "$oncue_end" -d '{session.receipt_end}' </dev/tty 2>/dev/tty &&
    [[ $REPLY != *";$BASHPID" ]]; do oncue_end=; done
  """

// Before each prompt, bash runs this. It discards the unread keys, puts the beacons back if the
// demo has set prompts of its own, and keeps all this from any shell that the demo starts. From
// bash 5.1 on it moves itself to the second place in the list of hooks, so that it survives if the
// demo sets PROMPT_COMMAND. No command in it may fail, since the demo may have set -e or a trap.
const before_prompt = """
  : "$(eval "$oncue_discard")"
  PS0=$\{PS0-} PS1=$\{PS1-}
  PS0=$\{PS0//"$oncue_ps0_end"}$oncue_ps0_end
  PS1=$oncue_ps1_start$\{PS1//"$oncue_ps1_start"}
  PS1=$\{PS1//"$oncue_ps1_end"}$oncue_ps1_end
  export -n PIPESTATUS PROMPT_COMMAND PS0 PS1 "$\{!oncue_@}"
  if ((! $\{oncue_prompts-0} && BASH_VERSINFO[0] * 100 + BASH_VERSINFO[1] >= 501)); then
    PROMPT_COMMAND=('{untraced(":")}' "$PROMPT_COMMAND")
  fi
  """

// This expands to nothing. It saves the exit code before a command in the prompt can replace it.
//
// It also turns PIPESTATUS into an array. That begins as a plain variable, which bash leaves alone,
// because bash 5.2 loses the array for good if a hook runs before any command has.
const ps1_start = `${oncue_nothing[oncue_status=$?,PIPESTATUS[0]+=0]-}`

// The prompt discards unread keys too, in case the demo has removed the hook.
const ps1_end = `\[$(`
  + untraced(`eval "$oncue_discard"`)
  + `)\e]`
  + session.prompt_beacon
  + `;$((++oncue_prompts));$oncue_status\a\]`

// Keeps these commands off the screen if the demo has set -x.
fn untraced(commands: Str) -> Text { "\{ {commands}; } 2>/dev/null" }

pub fn Bash.start(columns: Columns, rows: Rows) -> Bash fails NotStarted {
  var options = exec.Start {
    input: :terminal,
    output: :terminal,
    error: :terminal,
    rows,
    columns,
    input_permit: exec.any_input(),
    group: :tree(0s),  // Nothing that the demo starts outlives it.
    ends_group: :after(2s),
    settings: [
      exec.unset("COLUMNS"),
      exec.unset("LINES"),
      exec.EnvVar { name: "TERM", value: "xterm-256color" },
      exec.EnvVar { name: "INPUTRC", value: "/dev/null" },
      exec.EnvVar { name: "HISTFILE", value: "" },
      exec.EnvVar { name: "PS1", value: `\[\e[1;32m\]$\[\e[0m\] ` },
      exec.unset("PS0"),
      exec.EnvVar { name: "PIPESTATUS", value: "0" },
      exec.any_env("oncue_ps0_end", `\e]` + session.command_beacon + `\a`),
      exec.any_env("oncue_ps1_start", ps1_start),
      exec.any_env("oncue_ps1_end", ps1_end),
      exec.any_env("oncue_discard", discard_keys),
      exec.any_env("PROMPT_COMMAND", untraced(before_prompt)),
    ],
  }

  if not has_utf8_locale() {
    options.settings.push(exec.EnvVar { name: "LC_ALL", value: "C.UTF-8" })
  }

  // With +H, an exclamation mark is plain text and doesn't recall history.
  child = match exec.start("bash --noprofile --norc +H -i", options) {
    :started(started) => started
    :not_runnable => fail NotStarted { reason: "it isn't a program" }
    :failed(cause) => fail NotStarted { reason: "{cause}" }
  }

  terminal = Exec.stream(child, :input) else panic("the input is a terminal")
  Bash { child, terminal }
}

// Hangs up, as closing a terminal's window does.
pub fn Bash.hang_up(self) { _ = exec.stop(@child, :hup, 3s) }

// The terminal speaks UTF-8, and bash garbles what's typed if it expects anything else. A locale's
// name doesn't say whether it's installed, so bash is asked. With -p it reads no startup file.
fn has_utf8_locale() -> Bool {
  is_one_character = exec.any_argument("[[ → == ? ]]")
  probe = exec.run("bash -p -c {is_one_character}", timeout: 10s) catch _ { return false }
  probe.output_if_ok() is not none
}

pub Bash is Shell {
  fn send(self, bytes: [u8]) -> Shell.send {
    match Net.write(@terminal, bytes) {
      :sent => :sent
      :closed | :malformed => :closed
      :timed_out => :timed_out
      :canceled => :canceled
    }
  }

  fn receive(self, limit: Duration) -> Shell.receive {
    var bytes = List<u8>()
    match tasks.limit_waits(limit, () => Net.read(@terminal, edit bytes, 4096)) {
      :ok(_) => :output(bytes)
      :closed | :malformed => :closed
      :timed_out | :canceled => :quiet  // The performer looks for a cancel itself.
    }
  }
}
