#!/usr/bin/env python3
"""Makes takes from real runs, and judges them by their frames alone."""
import time
from pathlib import Path

from helpers import cpu_seconds, first, frames, make, oncue, record, write

write("deploy", "#!/bin/sh\necho Built\nsleep 3\necho Live\n")
Path("deploy").chmod(0o755)

make("typing 40..60\nreading 1..2\nrun ./deploy\ncue 5 Built\ncue 6 Live\nend 8")
assert (first("Built"), first("Live"), frames()[-1][0]) == (5, 6, 8)
assert first("wait shortened to 1.0s") == 5

# Playing takes as long as the take, and draws each of its frames.
start = time.monotonic()
played = oncue("play take.cast").stdout
assert time.monotonic() - start >= 8
assert played.index("Built") < played.index("shortened") < played.index("Live")

errors = make("typing 40..60\nrun ./deploy\ncue 1 Built\ncue 1.5 Live", code=1).stderr
assert 'line 3: "Built" at 0:01.000 leaves too little room' in errors, errors
assert 'line 4: "Live" at 0:01.500 leaves too little room: it needs 0.3s more' in errors, errors

# Cues that are out of order can be recorded, and mended before `fit`.
assert "2 cues can't be placed" in make("run ./deploy\ncue 9 Built\ncue 6 Live\nend 2", code=2).stderr
oncue("record demo.cue -o demo.run")
write("demo.cue", "run ./deploy\ncue 5 Built\ncue 6 Live\nend 8")
oncue("fit demo.cue demo.run -o take.cast")
assert (first("Built"), first("Live")) == (5, 6)

# A flood of output on the largest screen, with a cue on a line that scrolls straight past.
make("size 500x200\ntyping 500..1000\nreading 0.8..60\nrun seq 300000 | sed 's/^123456$/Mid/;s/d/ddle/'\ncue 60 Middle")
assert first("Middle") == 60

# A result stays on the largest screen through a long run of small writes. Reading all of the screen
# after each of them would take minutes.
write("count.py", """
import os, time
os.write(1, b"Started\\n")
for n in range(50000):
    os.write(1, b"\\r%d" % n)
    time.sleep(0.00002)
os.write(1, b"\\nFinished\\n")
""")
record("size 500x200\ntyping 500..1000\nrun python3 count.py\ncue 4 Started\ncue 4.8 Finished")
spent = cpu_seconds()
oncue("fit demo.cue demo.run -o take.cast")
assert cpu_seconds() - spent < 20
assert (first("Started"), first("Finished")) == (4, 4.8)
