#!/usr/bin/env python3
"""However the real bash is set up, it runs the script's commands and nothing else."""
import itertools
from pathlib import Path

from helpers import record, shown, write

FASTEST = "typing 900..1000\nreading 0.02..1\ntimeout 20\n"

# Each variable may be empty, or name a locale that's UTF-8, isn't, or isn't installed.
for locales in itertools.product(["", "C.UTF-8", "C", "xx_XX.UTF-8"], repeat=3):
    variables = dict(zip(["LC_ALL", "LC_CTYPE", "LANG"], locales))
    text = shown(FASTEST + "run echo é→漢", **variables)
    assert text == "$ echo é→漢\né→漢\n$ ", (variables, text)

# A locale that works is left alone.
assert "\n<>\n" in shown(FASTEST + 'run echo "<$LC_ALL>"', LC_ALL="", LC_CTYPE="", LANG="C.UTF-8")

# Whatever options and traps the demo sets, nothing of oncue's own is shown, or fails.
SETTINGS = ["set -e", "set -u", "set -a", "set -C", "set -E; trap 'echo trapped' ERR", "set -o posix", "IFS=o"]
for setting in [*SETTINGS, "; ".join(SETTINGS)]:
    text = shown(FASTEST + f"size 200x9\nrun {setting}\nrun echo $((6*7))\nwait 42")
    assert text == f"$ {setting}\n$ echo $((6*7))\n42\n$ ", (setting, text)

assert shown(FASTEST + "run set -x\nrun echo hi") == "$ set -x\n$ echo hi\n+ echo hi\nhi\n$ "

# Following this takes oncue far longer than it takes to print, so it's late in seeing the command end.
# Whether it has sent the key by then depends on the machine, but the shell must never get it.
write("flood", "\033[2Jx" * 3000)
done = record(FASTEST + "size 500x200\nreading 0.1..1\nrun cat flood\npress x\nrun touch ok", code=None)
assert Path("ok").exists() or "line 7: the command had already ended" in done.stderr, done.stderr

# Nor does it get the terminal's reply to a query, if the command has ended without reading that.
write("query.sh", r"printf 0/3; sleep 0.1; printf '\r1\n\033[c'")
assert shown(FASTEST + "run sh query.sh\nwait 1/3\nrun echo next").endswith("$ echo next\nnext\n$ ")

# That's so for any keys, including those that the terminal itself acts on.
for keys in ["enter", "up enter", "ctrl+d x", "ctrl+c x", "ctrl+v", "ctrl+^ x", "esc"]:
    Path("ok").unlink(missing_ok=True)
    presses = "".join(f"press {key}\n" for key in keys.split())
    done = record(FASTEST + f"size 500x200\nreading 0.05..1\nrun cat flood\n{presses}run history > ok", code=None)
    if "the command had already ended" in done.stderr:
        assert not Path("ok").exists()
    else:
        assert done.returncode == 0, (keys, done.stderr)
        assert Path("ok").read_text().split() == "1 cat flood 2 history > ok".split(), keys
