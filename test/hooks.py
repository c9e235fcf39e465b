#!/usr/bin/env python3
"""oncue's hooks in the real bash's prompt survive what a demo does to it, and leave the shell's state alone."""
import os
import subprocess
from pathlib import Path

from helpers import make, record, recorded_output, shown, write

QUICK = "typing 500..1000\nreading 0.05..1\n"
FASTEST = "typing 900..1000\nreading 0.02..1\ntimeout 20\n"

# The demo can set its own prompt, and start a shell of its own.
record(QUICK + "run PS1='acme> '\nrun bash --norc\nwait bash-\ntype echo $((6*7))\nwait 42\ntype exit")
assert "acme> " in recorded_output()

# The prompt isn't a result.
record(QUICK + "run PS1='shop> '\nrun true\nwait shop", code=3, says="without showing this result")

# The shell doesn't get a line that's typed after the command has ended, while a slow prompt is still to come.
script = QUICK + "run PS1='$(sleep 3)$ '\nrun echo Sure?\nwait Sure?\nreading 1..1\ntype touch oops"
record(script, code=3, says="line 7: the command had already ended")
assert not Path("oops").exists()

# A demo may replace or add to the shell's hook, as a startup file may. Its hook runs, and an unread line doesn't.
for hook in ["'touch hooked'", '"$PROMPT_COMMAND; touch hooked"']:
    shown(QUICK + f"run PROMPT_COMMAND={hook}\nrun sleep 2\ntype touch oops\nrun echo $((6*7))\nwait 42")
    assert not Path("oops").exists()
    Path("hooked").unlink()

# Whatever the demo does to the prompt's variables, a command's result is found, its failure is told,
# and the line that it left unread isn't run.
write("fail.sh", "echo Sure?; until read -t 0; do sleep 0.01; done; exit 7")
for change in [
    "unset PROMPT_COMMAND",
    "PROMPT_COMMAND=(true)",
    "PROMPT_COMMAND='PS1=\"> \"'",
    "PROMPT_COMMAND+=(false)",
    'PROMPT_COMMAND="true; $PROMPT_COMMAND"',
    "unset PS0",
    "PS0=",
    "PS0='> '",
    "unset PS1",
    "PS1='$(true)> '",
    "PS1='$(false)> '",
    'PS1="(venv) $PS1"',
    "set -ux; unset PS0 PS1",
    "set -ux; unset PROMPT_COMMAND",
]:
    done = record(FASTEST + f"run {change}\nrun bash fail.sh\nwait Sure?\ntype ls\nrun history > ok")
    assert done.stderr == "oncue: line 5: warning: the command exited with 7\n", (change, done.stderr)
    assert Path("ok").read_text().split() == f"1 {change} 2 bash fail.sh 3 history > ok".split(), change

# PIPESTATUS has a pipeline's exit codes, even if bash couldn't parse the first line.
assert "\n[1 0]\n" in shown(FASTEST + 'run false | true\nrun echo "[${PIPESTATUS[@]}]"')
sheet = make("""typing 200..1000 wpm
reading 1..8s
run echo )
cue 3 syntax error
run false | true
run echo "[${PIPESTATUS[@]}]"
cue 10 [1 0]
""").stderr
assert "0:03.000" in sheet and "0:10.000" in sheet, sheet

# Each command finds what the one before it left, just as in a bash that has no hooks.
PROBE = 'echo "<$? ${PIPESTATUS[*]} $_ ${REPLY-} ${BASH_REMATCH-}>"; env | grep -c ^PIPE || :'
OPTIONS = ["set -e", "set -u", "set -a", "set -C", "set -o posix"]
for lines in [
    ["false | true"],
    ["(exit 3) | (exit 4) | true", "# A comment runs nothing."],
    ["! false last"],
    ["read <<< x; [[ ab =~ b ]]"],
    *([setting, "false | (exit 2) | true"] for setting in [*OPTIONS, "unset PROMPT_COMMAND"]),
    ["PS1='$(false)> ' PS0='$(false)' PROMPT_COMMAND=false", "false | true"],
]:
    plain = subprocess.run(
        ["bash", "--norc", "-i"], input="\n".join([*lines, PROBE, ""]), capture_output=True, text=True,
        env={"PATH": os.environ["PATH"], "HISTFILE": ""}, start_new_session=True,
    ).stdout
    text = shown(FASTEST + "size 200x9\n" + "".join(f"run {line}\n" for line in [*lines, PROBE]))
    assert plain.startswith("<") and plain in text, (plain, text)
