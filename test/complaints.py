#!/usr/bin/env python3
"""What the real bash says of a line is that line's result, and nothing else of the shell's is."""
import os
import subprocess
from pathlib import Path


def is_result(lines, text):
    Path("demo.cue").write_text(f"size 40x9\ntyping 900..1000\nreading 0.02..1\ntimeout 20\n{lines}\nwait {text}")
    done = subprocess.run([os.environ["PROGRAM"], "record", "demo.cue", "-o", "demo.run"], capture_output=True, text=True)
    assert done.returncode == 0 or "without showing this result" in done.stderr, (lines, done)
    return done.returncode == 0


Path("demo.cue").write_text("""typing 200..1000 wpm
reading 1..8s
run echo )
cue 3 syntax error
run false | true
run echo "[${PIPESTATUS[@]}]"
cue 10 [1 0]
""")
done = subprocess.run([os.environ["PROGRAM"], "make", "demo.cue", "-o", "take.cast"], capture_output=True, text=True)
assert done.returncode == 0 and "0:03.000" in done.stderr and "0:10.000" in done.stderr, done
assert not is_result("run echo )", "$")
