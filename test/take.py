#!/usr/bin/env python3
"""Makes takes from real runs, and judges them by their frames alone."""
import json
import os
import re
import resource
import subprocess
import time
from pathlib import Path


def oncue(*arguments, code=0):
    done = subprocess.run([os.environ["PROGRAM"], *arguments], capture_output=True, text=True)
    assert done.returncode == code, done
    return done


def make(script, code=0):
    Path("take.cast").unlink(missing_ok=True)
    Path("demo.cue").write_text(script)
    done = oncue("make", "demo.cue", "-o", "take.cast", code=code)
    assert Path("take.cast").exists() == (code == 0)
    return done


def frames():
    """The time of each frame, and the text that it draws, without spaces."""
    events = map(json.loads, Path("take.cast").read_text().splitlines()[1:])
    return [(at, re.sub(r"\x1b\[[0-9;?]*[@-~]|\s", "", text)) for at, kind, text in events if kind == "o"]


def first(text):
    return next(at for at, drawn in frames() if text in drawn)


Path("deploy").write_text("#!/bin/sh\necho Built\nsleep 3\necho Live\n")
Path("deploy").chmod(0o755)

make("typing 40..60\nreading 1..2\nrun ./deploy\ncue 5 Built\ncue 6 Live\nend 8")
assert (first("Built"), first("Live"), frames()[-1][0]) == (5, 6, 8)
assert first("waitshortenedto1.0s") == 5

# Playing takes as long as the take, and draws each of its frames.
start = time.monotonic()
played = oncue("play", "take.cast").stdout
assert time.monotonic() - start >= 8
assert played.index("Built") < played.index("shortened") < played.index("Live")

errors = make("typing 40..60\nrun ./deploy\ncue 1 Built\ncue 1.5 Live", code=1).stderr
assert 'line 3: "Built" at 0:01.000 leaves too little room' in errors, errors
assert 'line 4: "Live" at 0:01.500 leaves too little room: it needs 0.3s more' in errors, errors

# Cues that are out of order can be recorded, and mended before `fit`.
assert "2 cues can't be placed" in make("run ./deploy\ncue 9 Built\ncue 6 Live\nend 2", code=2).stderr
oncue("record", "demo.cue", "-o", "demo.run")
Path("demo.cue").write_text("run ./deploy\ncue 5 Built\ncue 6 Live\nend 8")
oncue("fit", "demo.cue", "demo.run", "-o", "take.cast")
assert (first("Built"), first("Live")) == (5, 6)

# A flood of output on the largest screen, with a cue on a line that scrolls straight past.
make("size 500x200\ntyping 500..1000\nreading 0.8..60\nrun seq 300000 | sed 's/^123456$/Mid/;s/d/ddle/'\ncue 60 Middle")
assert first("Middle") == 60

# A result stays on the largest screen through a long run of small writes. Reading all of the screen
# after each of them would take minutes.
Path("count.py").write_text("""
import os, time
os.write(1, b"Started\\n")
for n in range(50000):
    os.write(1, b"\\r%d" % n)
    time.sleep(0.00002)
os.write(1, b"\\nFinished\\n")
""")
Path("demo.cue").write_text("size 500x200\ntyping 500..1000\nrun python3 count.py\ncue 4 Started\ncue 4.8 Finished")
oncue("record", "demo.cue", "-o", "count.run")
spent = resource.getrusage(resource.RUSAGE_CHILDREN).ru_utime
oncue("fit", "demo.cue", "count.run", "-o", "take.cast")
assert resource.getrusage(resource.RUSAGE_CHILDREN).ru_utime - spent < 20
assert (first("Started"), first("Finished")) == (4, 4.8)
