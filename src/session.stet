// Follows the shell from its output: whether it's at its prompt or in a command.

// A beacon is an invisible sequence in which the shell tells what it's doing. An end beacon goes on
// with `;ID`, and a prompt's with `;COUNT;STATUS`.
pub const command_beacon = "133;C;oncue"
pub const end_beacon = "133;D;oncue"
pub const prompt_beacon = "133;B;oncue"

// After an end beacon, the shell throws its input away until it gets a receipt: that beacon, and
// this.
pub const receipt_end = "\u{1e}"

// If bash can't parse a line, it starts no command. It says why on lines that begin like this,
// which tells them from its prompts, and from the copy of the line that `set -v` prints.
const complaint_start = "bash: "

pub type Phase =
  | starting  // The shell hasn't yet shown a prompt, or hasn't started on a line.
  | running
  | ended  // The shell reads any keys after the receipt, though its prompt may be slow to come.
  | at_prompt(status: Int)

pub type Session {
  pub readonly phase: Phase = :starting,
  // How much of `complaint_start` the shell's current line has, or none if it began otherwise.
  complaint: Size? = none,
  wants_more: Bool = false,  // Whether the shell has asked for another line of its command.
  last_prompt: List<u8> = [],
  receipts: List<u8> = [],  // Those that are still to be sent.
}

pub fn Session.new() -> Session { Session {} }

// Whether the shell has a line, and has yet to start its command, refuse it or ask for more.
pub fn Session.is_shell_busy(self) -> Bool { @phase is :starting and not @wants_more }

// Whether the text that comes now is a command's or a complaint's, and not the shell's own.
pub fn Session.can_show_result(self) -> Bool {
  @phase is :running or @phase is :starting and @complaint is not none
}

pub fn Session.take_receipts(edit self) -> List<u8> { replace(edit @receipts, []) }

pub fn Session.begin_command(edit self) {
  @phase = :starting
  @complaint = none
}

pub fn Session.enter_pressed(edit self) { @wants_more = false }

// Bash turns bracketed paste on while it edits a line.
pub fn Session.follow_bracketed_paste(edit self, is_on: Bool) { @wants_more = is_on }

pub fn Session.follow_text(edit self, byte: u8) {
  if @phase is not :starting { return }
  if byte == '\n' {
    @complaint = 0
  } else if byte != '\r' and @complaint is some(size) and size < complaint_start.size {
    @complaint = if byte == complaint_start[size] { size + 1 } else { none }
  }
}

// A string that's no beacon is ignored.
pub fn Session.read_beacon(edit self, string: [u8]) {
  if string == command_beacon.bytes {
    @phase = :running
  } else if string.starts_with(end_beacon) {
    @phase = :ended
    @receipts.append(concat([string, receipt_end]))
  } else if string.starts_with(prompt_beacon) and string != @last_prompt {
    // The count tells a new prompt from one that was only drawn again.
    (_, status) = string.cut_last(';')
    @phase = :at_prompt(status?.to_int() else return)
    @last_prompt = string
  }
}
