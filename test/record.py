#!/usr/bin/env python3
"""Records demos on a real pseudo-terminal, with the real bash."""
import signal
import subprocess
import time
from pathlib import Path

from helpers import PROGRAM, record, recorded_output, shown, write

QUICK = "typing 500..1000\nreading 0.05..1\n"  # These are lines 1 and 2 of each script.


def is_running(pid_file):
    stat = Path(f"/proc/{Path(pid_file).read_text().strip()}/stat")
    return stat.exists() and stat.read_text().split()[2] != "Z"


# It's a real terminal of the script's size, and one shell runs every command.
shown(QUICK + "size 61x9\nrun x=$(stty size)\nrun [ -t 1 ] && echo $x!\nwait 9 61!")

# Text that isn't ASCII is typed whole in any locale, on a line that wraps.
record(QUICK + f"size 40x9\nrun printf '<%s>' {'naïve→' * 9}\nwait <{'naïve→' * 9}>", LC_ALL="C")

# So it is if the user's locale isn't installed, as often in a container or over ssh.
record(QUICK + "run echo naïve | tr a-z A-Z\nwait NAïVE", LC_ALL="", LC_CTYPE="", LANG="xx_XX.UTF-8")

# A question is answered, a password isn't shown, and Ctrl-C stops a command.
errors = record(QUICK + """run read -p 'Name? ' a; read -sp 'Word? ' b; echo "$a:${#b}"
wait Name?
type Ann
wait Word?
type hunter2
wait Ann:7
run sh -c 'echo up; exec sleep 60'
wait up
press ctrl+c""").stderr
assert errors == "oncue: line 9: warning: the command exited with 130\n", errors
assert "hunter2" not in recorded_output()

# An answer reaches its program with its indentation. Python's newer prompt would add its own.
record(QUICK + """run python3 -q
wait >>>
type def double(n):
type     return n * 2
press enter
type double(21)
cue 12 42
press ctrl+d""", PYTHON_BASIC_REPL="1")
write("name.sh", 'printf "Name? "; IFS= read -r name; echo "length ${#name}."')
record(QUICK + "run sh name.sh\nwait Name?\n  type    ab  \ncue 8 length 5.")

# It can load a file of settings that turns on bash's strict mode.
write("env.sh", "set -euo pipefail\nshop=acme\n")
shown(QUICK + "run . ./env.sh\nrun echo $shop\nwait acme")

# The echo of a command isn't its result.
errors = record(QUICK + "run true Done\nwait Done", code=3).stderr
assert errors == """oncue: line 4: the command ended without showing this result
The screen showed:
  | $ true Done
  | $
""", errors

# The shell doesn't run a line that the command never read.
record(QUICK + "run sleep 3\ntype touch oops\nrun echo $((6*7))\nwait 42")
assert not Path("oops").exists()

record(QUICK + "run exit", code=3, says="line 3: the shell exited")
record(QUICK + "run true", code=3, says="bash didn't start", PATH="/nowhere")

# Nothing outlives the demo, whether it ends well, runs out of time or is interrupted.
record(QUICK + "run nohup sleep 60 >/dev/null & echo $! > left")
assert not is_running("left")

errors = record(QUICK + "timeout 2\nrun sh -c 'echo $$ > stuck; exec yes'", code=3).stderr
assert "line 4: the command didn't end before the timeout" in errors and not is_running("stuck")

Path("demo.run").unlink(missing_ok=True)
write("demo.cue", QUICK + "run sh -c 'echo $$ > pid; mv pid busy; exec sleep 60'")
process = subprocess.Popen([PROGRAM, "record", "demo.cue", "-o", "demo.run"], stderr=subprocess.DEVNULL)
while not Path("busy").exists():
    assert process.poll() is None
    time.sleep(0.05)
process.send_signal(signal.SIGTERM)
assert process.wait() == -signal.SIGTERM
assert not is_running("busy") and not Path("demo.run").exists()
