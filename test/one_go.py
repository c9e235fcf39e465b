#!/usr/bin/env python3
"""Makes takes of real programs that draw a result in one go with more, and looks at their holds."""
import re

from helpers import frames, make, take_size, write

APP = "typing 200..1000 wpm\nreading 1..8s\ntimeout 3s\nrun sh app.sh\n"


def view(time):
    """The screen at this time. A take draws by moving the cursor, erasing and writing."""
    width, height = take_size()
    rows, x, y = [[" "] * width for _ in range(height)], 0, 0
    drawn = "".join(output for at, output in frames() if at <= time)
    for numbers, final, char in re.findall(r"\x1b\[([0-9;?]*)([@-~])|(.)", drawn, re.S):
        if final == "H":
            y, x = (int(number) - 1 for number in (numbers or "1;1").split(";"))
        elif (numbers, final) == ("2", "J"):
            rows = [[" "] * width for _ in rows]
        elif (numbers, final) == ("", "K"):
            rows[y][x:] = " " * (width - x)
        elif char >= " ":
            rows[y][x] = char
            x += 1
        else:
            assert final and final in "mhl", (numbers, final, char)
    return "\n".join("".join(row).rstrip() for row in rows[:-1]).rstrip()


def holds(result, cue, seconds, screen):
    assert result not in view(cue - 1e-6) and result in view(cue), view(cue)
    for time in (cue + 0.05, cue + seconds):
        assert view(time) == screen, (time, view(time))


def box(state):
    edge = "+--------------------+"
    return f"{edge}\n| State: {state:11} |\n| web    {state:11} |\n| db     {state:11} |\n{edge}"


write("app.sh", r"""
for state in Building Testing Live; do
  printf '\033[H\033[2J+--------------------+\n| State: %-11s |\n| web    %-11s |\n| db     %-11s |\n+--------------------+\n' $state $state $state
  sleep 0.3
done
""")
make(APP + "cue 4 State: Building\ncue 8 State: Testing\ncue 12 State: Live", says="0:12.000")
holds("State: Building", 4, 3, box("Building"))
holds("State: Testing", 8, 3, box("Testing"))
holds("State: Live", 12, 0.2, box("Live"))
make(APP + "cue 4 State: Building\ncue 4.5 State: Testing", code=1, says="line 6")

write("app.sh", r"""
printf 'Plan: 3 services\n  + web\n  + db\n  + cache\n'
sleep 0.3
printf 'Applying\n'
sleep 0.3
printf 'Live at shop.example\n'
""")
make(APP + "cue 4 Plan: 3 services\ncue 10 Live at", says="0:10.000")
holds("Plan: 3 services", 4, 5, "$ sh app.sh\nPlan: 3 services\n  + web\n  + db\n  + cache")
assert "Live at" not in view(10 - 1e-6) and "Live at shop.example" in view(10)

write("app.sh", r"""
printf '\033[?1049h\033[H\033[2JPods: 0/2 ready\nweb  pending\ndb   pending'
sleep 0.3
printf '\033[1;7H1\033[2;6Hrunning'
sleep 0.3
printf '\033[1;7H2\033[3;6Hrunning'
read key
printf '\033[?1049l'
""")
make(APP + "cue 5 1/2 ready\ncue 9 2/2 ready\npress enter", says="0:09.000")
holds("1/2 ready", 5, 3, "Pods: 1/2 ready\nweb  running\ndb   pending")
holds("2/2 ready", 9, 1, "Pods: 2/2 ready\nweb  running\ndb   running")

write("app.sh", r"""
for step in 1 2 3; do
  printf '\033[H\033[2J'
  echo "Step $step"
  echo "web $step of 3"
  echo "db $step of 3"
  sleep 0.3
done
""")
make(APP + "cue 5 Step 2", says="0:05.000")
holds("Step 2", 5, 1, "Step 2\nweb 2 of 3\ndb 2 of 3")

write("app.sh", r"""
printf 'layer1: 10%%\nlayer2: 5%%\n'
sleep 0.3
printf '\033[2A\033[2Klayer1: complete\n\033[2Klayer2: 60%%\n'
sleep 0.3
printf '\033[2A\033[2Klayer1: complete\n\033[2Klayer2: complete\n'
""")
make(APP + "cue 4 layer1: complete\ncue 8 layer2: complete", says="0:08.000")
holds("layer1: complete", 4, 3, "$ sh app.sh\nlayer1: complete\nlayer2: 60%")
assert "layer2: complete" not in view(8 - 1e-6) and "layer2: complete" in view(8)

# The rest waits if it has the next result, or would push this one off the screen.
write("app.sh", r"""
printf 'web 1\ndb 1\ncache 1\ntotal 3\n'
sleep 0.3
printf 'Finished\n'
""")
make(APP + "cue 4 web\ncue 6 cache\ncue 10 Finished", says="0:06.000")
holds("web", 4, 1.9, "$ sh app.sh\nweb 1")
holds("cache", 6, 3, "$ sh app.sh\nweb 1\ndb 1\ncache 1\ntotal 3")
assert "total" in view(6)

write("app.sh", r"""
seq -f 'row %g of 60' 60
sleep 0.3
printf 'Finished\n'
""")
make(APP + "cue 4 row 5 of\ncue 8 Finished", says="0:08.000")
holds("row 5 of", 4, 1, "$ sh app.sh" + "".join(f"\nrow {n} of 60" for n in range(1, 6)))

# A result that's cleared for a while is held, though it comes back. One that's only redrawn isn't.
write("app.sh", r"echo READY; sleep 0.1; printf '\033[H\033[2J'; sleep 1.5; echo READY; sleep 0.3; echo Done")
make(APP + "cue 4 READY\ncue 5.8 Done", says="0:05.800")
holds("READY", 4, 1, "$ sh app.sh\nREADY")
assert "Done" not in view(5.8 - 1e-6) and "Done" in view(5.8)
make(APP + "cue 4 READY\ncue 5.5 Done", code=1, says="it needs 0.3s more")

write("app.sh", r"echo READY; sleep 0.1; printf '\033[H\033[2JREADY\n'; sleep 1.8; echo Done")
make(APP + "cue 4 READY\ncue 4.8 Done", says="0:04.800")
assert "Done" not in view(4.8 - 1e-6) and view(4.8) == "READY\nDone"

# This is written in a millisecond. But each word of it could be a part of the next result, so
# following it takes far longer than 20 ms.
words = "".join(f"\033[{y};{x}Habc" for y in range(2, 12) for x in range(1, 490, 4))
write("frame", f"\033[H\033[2JState: Up{words}")
write("app.sh", "cat frame; sleep 0.3; echo; echo State: abc")
make("size 500x200\n" + APP + "cue 4 State: Up\ncue 8 State: abc", says="0:08.000")
holds("State: Up", 4, 1, "State: Up" + ("\n" + " ".join(["abc"] * 123)) * 10)
