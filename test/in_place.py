#!/usr/bin/env python3
"""Makes takes of real programs that update their results in place."""
from helpers import make, write

QUICK = "typing 200..1000 wpm\nreading 0.1..8s\ntimeout 20s\n"

write("pods.sh", r"""
printf '\033[?1049h\033[H\033[2JNAME   READY\r\nshop   0/3 ready'
for n in 1 2 3; do sleep 0.3; printf '\033[2;8H%d' $n; done
read key
printf '\033[?1049l'
""")
make(QUICK + "run sh pods.sh\ncue 4 1/3 ready\ncue 6 3/3 ready\npress enter\nend 9", says="0:06.000")

upload = r"""
printf 'Uploading  50%%'
sleep 0.3
printf '\b\b\b\b100%%\n'
"""
write("upload.sh", upload)
make(QUICK + "run sh upload.sh\ncue 5 Uploading 100%\nend 7", says="0:05.000")

# The two seconds before the summary fall between the cues, so they have to be shortened.
write("upload.sh", upload + "sleep 2\necho 'Summary: Uploading 100%'\necho Finished\n")
make(QUICK + "run sh upload.sh\ncue 5 Uploading 100%\ncue 6 Finished\nend 8", says="shortened")
make(QUICK + "run sh upload.sh\ncue 5 Uploading 100%\ncue 5.1 Finished\nend 8", code=1, says="0.7s")

write("start.sh", r"""
printf 'web: starting\ndb: starting\n'
sleep 0.3
printf '\033[2A\033[6G\033[Kready\033[2B\r'
sleep 0.3
printf '\033[1A\033[5G\033[Kready\033[1B\r'
""")
make(QUICK + "run sh start.sh\nwait web: ready\ncue 5 db: ready\nend 7", says="0:05.000")

# Translated programs put invisible direction marks around names and numbers.
write("app.sh", r"""
printf 'Copied \342\201\2503\342\201\251 files\n'
sleep 0.5
printf 'Balance: \342\200\216-5\n'
""")
make(QUICK + "run sh app.sh\ncue 4 Copied 3 files\ncue 6 Balance: \u200e-5", says="0:06.000")

# Text that only scrolls, a half-finished overwrite and an echo aren't results.
write("first.sh", r"printf 'a\nb\nc\nd\n3/3 ready\n'")
write("second.sh", "echo e\nsleep 0.3\necho f")
make(QUICK + "size 40x6\nrun sh first.sh\nwait 3/3 ready\nrun sh second.sh\ncue 9 3/3 ready", code=3, says="without")

write("count.sh", r"""
printf 'Passed: 19'
sleep 0.3
printf '\b\b20'
sleep 0.3
echo
""")
make(QUICK + "run sh count.sh\ncue 5 Passed: 29", code=3, says="without")

write("greet.sh", "echo World")
make(QUICK + "run sh greet.sh Hello\ncue 5 Hello World", code=3, says="without")

# Floods on the largest screen, which keep almost showing the result. Reading the whole screen at each
# such point would take minutes, and so run into the timeout.
for line in [r"\n%d", r"\r%d", r"\b\b\b\b\b\b%6d", r"\033[2K\r%d", r"\b \b\r%d", r"\033[3;1H%d\033[K"]:
    write("flood.sh", rf"""
echo passed 3
seq 200000 | awk '{{ printf "{line}", $1 }}'
printf '\n2 passed\r3\n'
""")
    make(QUICK + "size 500x200\nrun sh flood.sh\ncue 2 3 passed", says="0:02.000")
