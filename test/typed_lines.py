#!/usr/bin/env python3
"""Makes takes of real programs that are typed into, and judges them by their frames."""
import json
import os
import re
import subprocess
from pathlib import Path


def make(script, code=0):
    Path("take.cast").unlink(missing_ok=True)
    Path("demo.cue").write_text(f"typing 200..1000 wpm\nreading 1..8s\ntimeout 20s\n{script}")
    command = [os.environ["PROGRAM"], "make", "demo.cue", "-o", "take.cast"]
    done = subprocess.run(command, capture_output=True, text=True)
    assert (done.returncode, done.stdout) == (code, ""), (script, done)
    assert Path("take.cast").exists() == (code == 0)
    return done.stderr


def first(text):
    """The time of the first frame that draws this text, leaving out spaces."""
    events = map(json.loads, Path("take.cast").read_text().splitlines()[1:])
    frames = [(at, re.sub(r"\x1b\[[0-9;?]*[@-~]|\s", "", drawn)) for at, kind, drawn in events if kind == "o"]
    return next(at for at, drawn in frames if text.replace(" ", "") in drawn)


# This draws the typed line again after Enter, as prompt_toolkit does.
Path("ask.py").write_text(r"""
import os, sys, termios, time, tty
modes = termios.tcgetattr(0)
tty.setcbreak(0)
os.write(1, b"Name: ")
name = b""
while (key := os.read(0, 1)) not in b"\r\n":
    name += key
    os.write(1, b"\x1b[0m" + key)
os.write(1, b"\x1b[%dD\x1b[JName: %s\n" % (6 + len(name), name))
termios.tcsetattr(0, termios.TCSANOW, modes)
time.sleep(1.5)
print("Created " + (name.decode() if sys.argv[1:] else "it"))
time.sleep(0.2)
print("Done")
""")
make("run python3 ask.py named\nwait Name:\ntype my-shop\ncue 8 my-shop\ncue 8.5 Done")
assert (first("Created my-shop"), first("Done")) == (8, 8.5)
assert "without showing" in make("run python3 ask.py\nwait Name:\ntype my-shop\ncue 8 my-shop", code=3)

# curses only sends what differs, so most of this result is what's left of the typed line.
APP = """
import curses, time
def main(s):
    curses.echo(); s.addstr("> "); s.getstr()
    s.erase(); s.addstr(0, 0, "Deployed to staging"); s.addstr(1, 0, "3 pods"); s.refresh(); time.sleep(1.5)
    {}
curses.wrapper(main)
"""
for later in ["pass", "s.addstr(2, 0, 'Summary: Deployed to staging'); s.refresh(); time.sleep(1)"]:
    Path("app.py").write_text(APP.format(later))
    make("run python3 app.py\nwait >\ntype deploy to staging\ncue 8 Deployed to staging")
    assert (first("Deployed"), first("3 pods")) == (8, 8)
