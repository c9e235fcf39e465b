#!/usr/bin/env python3
"""With a shortest pause of 0, keys still reach the real command that has just been entered."""
import base64
import json
import os
import subprocess
from pathlib import Path


def oncue(*arguments):
    done = subprocess.run([os.environ["PROGRAM"], *arguments], capture_output=True, text=True)
    assert done.returncode == 0, (Path("demo.cue").read_text(), done)
    return done.stderr


def output(script):
    Path("demo.cue").write_text(f"typing 200..1000 wpm\nreading 0..8s\ntimeout 20s\n{script}")
    oncue("record", "demo.cue", "-o", "demo.run")
    clips = json.loads(Path("demo.run").read_text())["clips"]
    return b"".join(base64.b64decode(p["bytes"]) for c in clips for p in c["pieces"]).decode()


Path("greet.sh").write_text('printf "Name? "; read name; echo "Hello, $name"\n')
text = output("run sh greet.sh\ntype Alice\ncue 5 Hello, Alice\nrun sh greet.sh\npress enter\ncue 9 Hello")
assert "Name? Alice" in text, text
assert "0:09.000" in oncue("fit", "demo.cue", "demo.run", "-o", "take.cast")

output("run wc -c\npress ctrl+d\nwait 0")

output("run : > started; sleep 60\npress ctrl+c")
assert Path("started").exists()

# So they do if the shell is slow to start the command, or asks for more of it first.
for setting in ["", "run PS0='$(sleep 0.3)'\n"]:
    for command in ["run read -p 'Name? '", "run read -p \\\ntype 'Name? '", "run read -p 'Name? ' \\\npress enter"]:
        text = output(f"{setting}{command}\ntype Alice\nrun echo \"<$REPLY>\"\nwait <Alice>")
        assert "Name? Alice" in text, text
