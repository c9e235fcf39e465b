#!/usr/bin/env python3
"""Makes takes of real programs that are typed into, and judges them by their frames."""
from helpers import first, make, write

QUICK = "typing 200..1000 wpm\nreading 1..8s\ntimeout 20s\n"

# This draws the typed line again after Enter, as prompt_toolkit does.
write("ask.py", r"""
import os, sys, termios, time, tty
modes = termios.tcgetattr(0)
tty.setcbreak(0)
os.write(1, b"Name: ")
name = b""
while (key := os.read(0, 1)) not in b"\r\n":
    name += key
    os.write(1, b"\x1b[0m" + key)
os.write(1, b"\x1b[%dD\x1b[JName: %s\n" % (6 + len(name), name))
termios.tcsetattr(0, termios.TCSANOW, modes)
time.sleep(1.5)
print("Created " + (name.decode() if sys.argv[1:] else "it"))
time.sleep(0.2)
print("Done")
""")
make(QUICK + "run python3 ask.py named\nwait Name:\ntype my-shop\ncue 8 my-shop\ncue 8.5 Done")
assert (first("Created my-shop"), first("Done")) == (8, 8.5)
make(QUICK + "run python3 ask.py\nwait Name:\ntype my-shop\ncue 8 my-shop", code=3, says="without showing")

# curses only sends what differs, so most of this result is what's left of the typed line.
APP = """
import curses, time
def main(s):
    curses.echo(); s.addstr("> "); s.getstr()
    s.erase(); s.addstr(0, 0, "Deployed to staging"); s.addstr(1, 0, "3 pods"); s.refresh(); time.sleep(1.5)
    {}
curses.wrapper(main)
"""
for later in ["pass", "s.addstr(2, 0, 'Summary: Deployed to staging'); s.refresh(); time.sleep(1)"]:
    write("app.py", APP.format(later))
    make(QUICK + "run python3 app.py\nwait >\ntype deploy to staging\ncue 8 Deployed to staging")
    assert (first("Deployed"), first("3 pods")) == (8, 8)
