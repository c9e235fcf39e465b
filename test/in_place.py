#!/usr/bin/env python3
"""Makes takes of real programs that update their results in place."""
import os
import subprocess
from pathlib import Path

QUICK = "typing 200..1000 wpm\nreading 0.1..8s\ntimeout 20s\n"


def make(script, code, message, **programs):
    for name, text in programs.items():
        Path(f"{name}.sh").write_text(text)
    Path("take.cast").unlink(missing_ok=True)
    Path("demo.cue").write_text(QUICK + script, encoding="utf-8")
    command = [os.environ["PROGRAM"], "make", "demo.cue", "-o", "take.cast"]
    done = subprocess.run(command, capture_output=True, text=True)
    assert (done.returncode, done.stdout) == (code, "") and message in done.stderr, done
    assert Path("take.cast").exists() == (code == 0)


make("run sh pods.sh\ncue 4 1/3 ready\ncue 6 3/3 ready\npress enter\nend 9", 0, "0:06.000", pods=r"""
printf '\033[?1049h\033[H\033[2JNAME   READY\r\nshop   0/3 ready'
for n in 1 2 3; do sleep 0.3; printf '\033[2;8H%d' $n; done
read key
printf '\033[?1049l'
""")

upload = r"""
printf 'Uploading  50%%'
sleep 0.3
printf '\b\b\b\b100%%\n'
"""
make("run sh upload.sh\ncue 5 Uploading 100%\nend 7", 0, "0:05.000", upload=upload)

# The two seconds before the summary fall between the cues, so they have to be shortened.
upload += "sleep 2\necho 'Summary: Uploading 100%'\necho Finished\n"
make("run sh upload.sh\ncue 5 Uploading 100%\ncue 6 Finished\nend 8", 0, "shortened", upload=upload)
make("run sh upload.sh\ncue 5 Uploading 100%\ncue 5.1 Finished\nend 8", 1, "0.7s")

make("run sh start.sh\nwait web: ready\ncue 5 db: ready\nend 7", 0, "0:05.000", start=r"""
printf 'web: starting\ndb: starting\n'
sleep 0.3
printf '\033[2A\033[6G\033[Kready\033[2B\r'
sleep 0.3
printf '\033[1A\033[5G\033[Kready\033[1B\r'
""")

# Translated programs put invisible direction marks around names and numbers.
make("run sh app.sh\ncue 4 Copied 3 files\ncue 6 Balance: \u200e-5", 0, "0:06.000", app=r"""
printf 'Copied \342\201\2503\342\201\251 files\n'
sleep 0.5
printf 'Balance: \342\200\216-5\n'
""")

# Text that only scrolls, a half-finished overwrite and an echo aren't results.
make(
    "size 40x6\nrun sh first.sh\nwait 3/3 ready\nrun sh second.sh\ncue 9 3/3 ready", 3, "without",
    first=r"printf 'a\nb\nc\nd\n3/3 ready\n'", second="echo e\nsleep 0.3\necho f",
)
make("run sh count.sh\ncue 5 Passed: 29", 3, "without", count=r"""
printf 'Passed: 19'
sleep 0.3
printf '\b\b20'
sleep 0.3
echo
""")
make("run sh greet.sh Hello\ncue 5 Hello World", 3, "without", greet="echo World")

# Floods on the largest screen, which keep almost showing the result. Reading the whole screen at each
# such point would take minutes, and so run into the timeout.
for line in [r"\n%d", r"\r%d", r"\b\b\b\b\b\b%6d", r"\033[2K\r%d", r"\b \b\r%d", r"\033[3;1H%d\033[K"]:
    make("size 500x200\nrun sh flood.sh\ncue 2 3 passed", 0, "0:02.000", flood=rf"""
echo passed 3
seq 200000 | awk '{{ printf "{line}", $1 }}'
printf '\n2 passed\r3\n'
""")
