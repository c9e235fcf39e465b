#!/usr/bin/env python3
"""With a shortest pause of 0, keys still reach the real command that has just been entered."""
from pathlib import Path

from helpers import oncue, record, recorded_output, write

HURRIED = "typing 200..1000 wpm\nreading 0..8s\ntimeout 20s\n"

write("greet.sh", 'printf "Name? "; read name; echo "Hello, $name"\n')
record(HURRIED + "run sh greet.sh\ntype Alice\ncue 5 Hello, Alice\nrun sh greet.sh\npress enter\ncue 9 Hello")
assert "Name? Alice" in recorded_output(), recorded_output()
oncue("fit demo.cue demo.run -o take.cast", says="0:09.000")

record(HURRIED + "run wc -c\npress ctrl+d\nwait 0")

record(HURRIED + "run : > started; sleep 60\npress ctrl+c")
assert Path("started").exists()

# So they do if the shell is slow to start the command, or asks for more of it first.
for setting in ["", "run PS0='$(sleep 0.3)'\n"]:
    for command in ["run read -p 'Name? '", "run read -p \\\ntype 'Name? '", "run read -p 'Name? ' \\\npress enter"]:
        record(f"{HURRIED}{setting}{command}\ntype Alice\nrun echo \"<$REPLY>\"\nwait <Alice>")
        assert "Name? Alice" in recorded_output(), recorded_output()
