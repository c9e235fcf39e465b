"""How the scripts in this folder start the built program, and read what it saves."""
import base64
import json
import os
import re
import resource
import subprocess
from pathlib import Path

PROGRAM = os.environ["PROGRAM"]
SCRIPT, RUN, TAKE = "demo.cue", "demo.run", "take.cast"


def write(name, text):
    Path(name).write_text(text, encoding="utf-8")


def oncue(command, code=0, says="", **variables):
    """Checks the exit code, unless `code` is None, and that the messages have what it `says`."""
    done = subprocess.run([PROGRAM, *command.split()], capture_output=True, text=True, env=os.environ | variables)
    script = Path(SCRIPT).read_text(encoding="utf-8") if Path(SCRIPT).exists() else None
    assert code in (None, done.returncode) and says in done.stderr, (done, script, variables)
    return done


def perform(verb, out, script, options="", **expected):
    """Checks too that nothing is printed, and that there's a file just if all went well."""
    Path(out).unlink(missing_ok=True)
    write(SCRIPT, script)
    done = oncue(f"{verb} {SCRIPT} {options} -o {out}", **expected)
    assert done.stdout == "" and Path(out).exists() == (done.returncode == 0), (done, script)
    return done


def make(script, **rest):
    return perform("make", TAKE, script, **rest)


def record(script, **rest):
    return perform("record", RUN, script, **rest)


def recorded_output():
    clips = json.loads(Path(RUN).read_text(encoding="utf-8"))["clips"]
    return b"".join(base64.b64decode(piece["bytes"]) for clip in clips for piece in clip["pieces"]).decode()


def shown(script, **variables):
    """Records a demo that goes well with no warning, and returns its text without escape sequences."""
    assert record(script, **variables).stderr == "", (script, variables)
    return re.sub(r"\x1b\][^\a]*\a|\x1b\[[0-9;?]*[@-~]|\r", "", recorded_output())


def take_size(take=TAKE):
    header = json.loads(Path(take).read_text(encoding="utf-8").splitlines()[0])
    return header["width"], header["height"]


def frames(take=TAKE):
    """The time of each frame, and the output that draws it."""
    events = map(json.loads, Path(take).read_text(encoding="utf-8").splitlines()[1:])
    return [(at, output) for at, kind, output in events if kind == "o"]


def first(text):
    """The time of the first frame that draws this text, leaving out spaces."""
    wanted = text.replace(" ", "")
    return next(at for at, output in frames() if wanted in re.sub(r"\x1b\[[0-9;?]*[@-~]|\s", "", output))


def cpu_seconds():
    """What all the programs that were started have used so far."""
    return resource.getrusage(resource.RUSAGE_CHILDREN).ru_utime
