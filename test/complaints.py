#!/usr/bin/env python3
"""What the real bash says of a line is that line's result, and nothing else of the shell's is."""
from helpers import make, record


def is_result(lines, text):
    done = record(f"size 40x9\ntyping 900..1000\nreading 0.02..1\ntimeout 20\n{lines}\nwait {text}", code=None)
    assert done.returncode == 0 or "without showing this result" in done.stderr, (lines, done)
    return done.returncode == 0


make("typing 200..1000 wpm\nreading 1..8s\nrun echo )\ncue 3 syntax error", says="0:03.000")
assert not is_result("run echo )", "$")

# Any part of any complaint counts, however the shell reads its lines. The second line fills its row.
for setting in ["", "run set +o emacs\n", "run set -v\n", "run unset PROMPT_COMMAND\n"]:
    for lines, text in [
        ("run fi", "bash: syntax error near unexpected token `fi'"),
        (f"run {'x' * 36} )", "bash"),
        ("run if true\ntype done", "token `done'"),
    ]:
        assert is_result(setting + lines, text), (setting, lines)

# No prompt does, and no copy of the typed line.
for lines, text in [
    ("run echo shop )", "shop"),
    ("run echo shop )", ") bash"),
    ("run if true\ntype shop )", "shop"),
    ("run set -v\nrun true shop", "shop"),
    ("run PS0='shop\\n'\nrun true", "shop"),
    ("run PS1='bash: shop '\nrun fi", "shop"),
    ("run PS2='shop '\nrun if true\ntype true\ntype done", "shop"),
]:
    assert not is_result(lines, text), (lines, text)
