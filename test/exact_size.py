#!/usr/bin/env python3
"""Makes takes of just the script's size from real runs, and plays one in a window of that size."""
import json
import os
import shlex
import subprocess
from pathlib import Path

QUICK = "typing 200..1000 wpm\nreading 1..8s\n"


def oncue(command):
    done = subprocess.run([os.environ["PROGRAM"], *command.split()], capture_output=True, text=True)
    assert done.returncode == 0, done
    return done.stderr


def size(take):
    header = json.loads(Path(take).read_text().splitlines()[0])
    return header["width"], header["height"]


def drawn_at(take, time):
    events = map(json.loads, Path(take).read_text().splitlines()[1:])
    return "".join(text for at, kind, text in events if kind == "o" and at == time)


# The command gets the whole of the smallest screen.
Path("demo.cue").write_text("size 40x2\n" + QUICK + "run stty size\ncue 3 2 40\n")
assert "0:03.000" in oncue("make demo.cue --exact-size -o small.cast")
assert size("small.cast") == (40, 2)

# A demo of that size is a window to play it in.
play = f"{shlex.quote(os.environ['PROGRAM'])} play small.cast && echo Played"
Path("play.sh").write_text(play)
Path("demo.cue").write_text("size 40x2\n" + QUICK + "run sh play.sh\nwait 2 40\nwait Played\n")
oncue("record demo.cue -o played.run")

# One run serves with the option and without it, though its cues were out of order.
Path("app.sh").write_text("printf '\\033[2J\\033[HDashboard\\033[24;1HAll systems go'\nread -r answer\n")
Path("voice.srt").write_text("1\n00:00:04,000 --> 00:00:07,000\nEverything is running.\n")
DEMO = QUICK + "run sh app.sh\ncue {} All systems go\ntype bye\nend {}\n"
Path("demo.cue").write_text(DEMO.format(9, 2))
oncue("record demo.cue -o demo.run")
Path("demo.cue").write_text(DEMO.format('"everything"', "narration+1"))
sheet = oncue("fit demo.cue demo.run --narration voice.srt --exact-size -o exact.cast")
assert "0:04.000" in sheet and sheet == oncue("fit demo.cue demo.run --narration voice.srt -o tall.cast")
assert (size("exact.cast"), size("tall.cast")) == ((80, 24), (80, 25))
assert "\x1b[24;1HAll" in drawn_at("exact.cast", 4)

# The largest screen is full of words, and keeps changing all through a shortened wait.
Path("full.py").write_text("""
import os, time
os.write(1, b"\\033[2J\\033[H" + b"word " * 19999 + b"Ready")
for n in range(300):
    time.sleep(0.01)
    os.write(1, b"\\033[H%04d" % n)
os.write(1, b"\\033[HDone")
""")
Path("demo.cue").write_text("size 500x200\n" + QUICK + "run python3 full.py\ncue 4 Ready\ncue 6 Done\n")
assert "shortened to 2s" in oncue("make demo.cue --exact-size -o large.cast")
assert size("large.cast") == (500, 200)
assert "30;43mword word" in drawn_at("large.cast", 4)
