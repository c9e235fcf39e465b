# Reviews

## 2027-01-07, at e0bbdfa

Tried with the built program and the real bash, watching the takes in tmux: vim, less, top, tmux, curses,
Python and Node; 27 changes to the shell's state, job control and unread keys; 46 ways to draw a result, with
wraps, wide text and emoji; odd subtitles; links, pipes and cut files; a signal during a run; floods of up to
2 million lines and screens up to 500x200 (9 s at most); and exact-size takes, crowded and played. 76 runs gave
the same bytes without `--exact-size` as the build from before that option. The option itself showed no bug.

### Bugs

**1. A result that curses or vim draws over a typed line is missed, or shown before its cue.** With this `app.py`:

    import curses, time
    def main(s):
        curses.echo(); s.addstr('> '); s.getstr()
        s.erase(); s.addstr(0, 0, 'Deployed to staging'); s.refresh(); time.sleep(2)
    curses.wrapper(main)

and this script:

    run python3 app.py
    wait >
    type deploy to staging
    cue 12 Deployed to staging

- Right: a take, as there is with `type ship it`. The program erases the typed line and shows its own message
  for 2 s (rule 7). README.md leaves echoes out of results, but none is left on this screen.
- Seen: exit 3, "the command ended without showing this result".
- Make the sleep 3 s, follow it with `s.addstr(2, 0, 'Summary: Deployed to staging'); s.refresh(); time.sleep(2)`,
  and cue at 15. There's a take that says "appears on cue", but the result is up from 0:12 (rule 1).
- It happens in vim too. `run vim -u NONE -N`, `wait ~`, `type :sleep 2 | echo "done"`, `cue 18 done` gives
  "the result didn't appear before the timeout", above a screen that shows `done`.

**2. A result with an invisible direction mark inside it is missed, or shown before its cue.** Programs that are
translated put these around names and numbers.

    run printf 'Copied \u2068%s\u2069 files\n' 3
    cue 9 Copied 3 files

- Right: a take (rule 7). This isn't text that only looks the same, since a take of that output has just the
  plain characters, and the cue fails as well with the marks copied into it.
- Seen: exit 3, "the command ended without showing this result", above a screen that shows `Copied 3 files`.
  So does `run node -p "'Balance: ' + (-5).toLocaleString('he')"` with `cue 9 Balance: -5`.
- Add `; sleep 3; echo Copied $((3)) files` to the first command, and cue at 20. There's a take that says
  "appears on cue", but the result is up from 0:17 (rule 1).

**3. `press alt+X` sends Alt and a small x.** A program in raw mode should read `ESC X`, as `press G` gives it `G`,
or else the key should be refused. It read `ESC x`, with no warning.

### Gaps for the owner to decide

README.md or NOTES.md allows each of these, and each was seen.

- **A cue can land on a typed line that's drawn again.** `run sleep 8; python3 -q`, then
  `type import time; time.sleep(3); print("done")`, `cue 20 done`, `type exit()`. At 0:20 Python only repeats the
  typed line, and `done` is printed over 3 s later, with no warning. The same happens to a line that's typed while
  the one before it still runs.
- **A result that comes while a line is typed shows before its cue,** if it's printed again after Enter. A search
  that filters on each key showed its match half a second early, and Node previews the `42` of `type 6*7`.
- **A repeat can go unnoticed, so a phrase lands on the other place.** With `Ship it again.` at 0:10, `"ship it"` is
  placed there without a question if 0:01 has `Tests pass—ship it.`, `&quot;Ship it&quot;`, `&lrm;Ship it.` or
  `Now<br>ship it.` And in rolling automatic captions, which repeat each line, `#2` picks the first place's copy.
- **In Japanese, a phrase inside a sentence "isn't said",** since only spaces separate words.
- **With `--exact-size`, `>>` can read as output.** On a crowded screen `cat a.txt  b.txt` became `cat a.txt>>b.txt`,
  though in the mark's colors. On a full one, the mark is only a yellow row (NOTES.md, question 1).
- **The shell can run an answer** once a demo breaks the limits on the prompt, which the owner has accepted. After
  `run unset PROMPT_COMMAND`, `run PS1='$ '; sleep 1` and `type touch x`, the file existed. The run then timed out.
- **The accepted limits on drawing are real.** An overwrite of `19` by `20` that stalled for 50 ms met `cue 4 29`.
