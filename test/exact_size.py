#!/usr/bin/env python3
"""Makes takes of just the script's size from real runs, and plays one in a window of that size."""
import shlex

from helpers import PROGRAM, frames, make, oncue, record, take_size, write

QUICK = "typing 200..1000 wpm\nreading 1..8s\n"


def drawn_at(take, time):
    return "".join(output for at, output in frames(take) if at == time)


# The command gets the whole of the smallest screen.
make("size 40x2\n" + QUICK + "run stty size\ncue 3 2 40\n", options="--exact-size", says="0:03.000")
assert take_size() == (40, 2)

# A demo of that size is a window to play it in.
write("play.sh", f"{shlex.quote(PROGRAM)} play take.cast && echo Played")
record("size 40x2\n" + QUICK + "run sh play.sh\nwait 2 40\nwait Played\n")

# One run serves with the option and without it, though its cues were out of order.
write("app.sh", "printf '\\033[2J\\033[HDashboard\\033[24;1HAll systems go'\nread -r answer\n")
write("voice.srt", "1\n00:00:04,000 --> 00:00:07,000\nEverything is running.\n")
DEMO = QUICK + "run sh app.sh\ncue {} All systems go\ntype bye\nend {}\n"
record(DEMO.format(9, 2))
write("demo.cue", DEMO.format('"everything"', "narration+1"))
sheet = oncue("fit demo.cue demo.run --narration voice.srt --exact-size -o exact.cast").stderr
assert "0:04.000" in sheet and sheet == oncue("fit demo.cue demo.run --narration voice.srt -o tall.cast").stderr
assert (take_size("exact.cast"), take_size("tall.cast")) == ((80, 24), (80, 25))
assert "\x1b[24;1HAll" in drawn_at("exact.cast", 4)

# The largest screen is full of words, and keeps changing all through a shortened wait.
write("full.py", """
import os, time
os.write(1, b"\\033[2J\\033[H" + b"word " * 19999 + b"Ready")
for n in range(300):
    time.sleep(0.01)
    os.write(1, b"\\033[H%04d" % n)
os.write(1, b"\\033[HDone")
""")
script = "size 500x200\n" + QUICK + "run python3 full.py\ncue 4 Ready\ncue 6 Done\n"
make(script, options="--exact-size", says="shortened to 2s")
assert take_size() == (500, 200)
assert "30;43mword word" in drawn_at("take.cast", 4)
