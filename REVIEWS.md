# Reviews

Bugs 3, 6 and 7 are still open. Bugs 1, 2, 4 and 5 are fixed, and so is the gap on repeats, except in rolling
captions. The owner has accepted the gaps on lines typed ahead, on previews and on the yellow row.

## 2027-01-07, at e0bbdfa

Tried with the built program and the real bash, watching the takes in tmux: vim, less, top, tmux, curses,
Python and Node; 27 changes to the shell's state, job control and unread keys; 46 ways to draw a result, with
wraps, wide text and emoji; odd subtitles; links, pipes and cut files; a signal during a run; floods of up to
2 million lines and screens up to 500x200 (9 s at most); and exact-size takes, crowded and played. 76 runs gave
the same bytes without `--exact-size` as the build from before that option. The option itself showed no bug.

### Bugs

**1. A result that curses or vim draws over a typed line is missed, or shown before its cue.** With this `app.py`:

    import curses, time
    def main(s):
        curses.echo(); s.addstr('> '); s.getstr()
        s.erase(); s.addstr(0, 0, 'Deployed to staging'); s.refresh(); time.sleep(2)
    curses.wrapper(main)

and this script:

    run python3 app.py
    wait >
    type deploy to staging
    cue 12 Deployed to staging

- Right: a take, as there is with `type ship it`. The program erases the typed line and shows its own message
  for 2 s (rule 7). README.md leaves echoes out of results, but none is left on this screen.
- Seen: exit 3, "the command ended without showing this result".
- Make the sleep 3 s, follow it with `s.addstr(2, 0, 'Summary: Deployed to staging'); s.refresh(); time.sleep(2)`,
  and cue at 15. There's a take that says "appears on cue", but the result is up from 0:12 (rule 1).
- It happens in vim too. `run vim -u NONE -N`, `wait ~`, `type :sleep 2 | echo "done"`, `cue 18 done` gives
  "the result didn't appear before the timeout", above a screen that shows `done`.

**2. A result with an invisible direction mark inside it is missed, or shown before its cue.** Programs that are
translated put these around names and numbers.

    run printf 'Copied \u2068%s\u2069 files\n' 3
    cue 9 Copied 3 files

- Right: a take (rule 7). This isn't text that only looks the same, since a take of that output has just the
  plain characters, and the cue fails as well with the marks copied into it.
- Seen: exit 3, "the command ended without showing this result", above a screen that shows `Copied 3 files`.
  So does `run node -p "'Balance: ' + (-5).toLocaleString('he')"` with `cue 9 Balance: -5`.
- Add `; sleep 3; echo Copied $((3)) files` to the first command, and cue at 20. There's a take that says
  "appears on cue", but the result is up from 0:17 (rule 1).

**3. `press alt+X` sends Alt and a small x.** A program in raw mode should read `ESC X`, as `press G` gives it `G`,
or else the key should be refused. It read `ESC x`, with no warning.

### Gaps for the owner to decide

README.md or NOTES.md allows each of these, and each was seen.

- **A cue can land on a typed line that's drawn again.** `run sleep 8; python3 -q`, then
  `type import time; time.sleep(3); print("done")`, `cue 20 done`, `type exit()`. At 0:20 Python only repeats the
  typed line, and `done` is printed over 3 s later, with no warning. The same happens to a line that's typed while
  the one before it still runs.
- **A result that comes while a line is typed shows before its cue,** if it's printed again after Enter. A search
  that filters on each key showed its match half a second early, and Node previews the `42` of `type 6*7`.
- **A repeat can go unnoticed, so a phrase lands on the other place.** With `Ship it again.` at 0:10, `"ship it"` is
  placed there without a question if 0:01 has `Tests pass—ship it.`, `&quot;Ship it&quot;`, `&lrm;Ship it.` or
  `Now<br>ship it.` And in rolling automatic captions, which repeat each line, `#2` picks the first place's copy.
- **In Japanese, a phrase inside a sentence "isn't said",** since only spaces separate words.
- **With `--exact-size`, `>>` can read as output.** On a crowded screen `cat a.txt  b.txt` became `cat a.txt>>b.txt`,
  though in the mark's colors. On a full one, the mark is only a yellow row (NOTES.md, question 1).
- **The shell can run an answer** once a demo breaks the limits on the prompt, which the owner has accepted. After
  `run unset PROMPT_COMMAND`, `run PS1='$ '; sleep 1` and `type touch x`, the file existed. The run then timed out.
- **The accepted limits on drawing are real.** An overwrite of `19` by `20` that stalled for 50 ms met `cue 4 29`.

## 2027-01-07, at a05b1c8

A second review, of what the first didn't try, with the built program and the real bash: IPython, prompt_toolkit,
sqlite3, here-documents, nested shells and oncue inside itself; pauses of 0; odd variables for bash; daemons left
behind; about 170 keys and characters through `record` and `fit`; every Unicode character in subtitles, and broken
files; takes played in tmux, at their size and larger, beside the same output unrecorded; and 1,500 cues, 200
commands and a line of 15 MB, none of them slow. 1,500 runs of random escape sequences gave no panic and no missed
result. In two of those, both with broken sequences, the result wasn't on the screen at its cue, and I left that.

### Bugs

**4. In IPython, or at any prompt_toolkit prompt, a cue lands on the typed line and the result comes late.** With
this `new.py`:

    import time
    from prompt_toolkit import prompt
    name = prompt("Name: ")
    time.sleep(3)
    print("Created", name)

and this script:

    run python3 new.py
    wait Name:
    type my-shop
    cue 12 my-shop

- Right: `Created my-shop` appears at 0:12, as it does with `input` for `prompt`. README.md says that the echo of
  a typed line is never a part of a result.
- Seen, in 4 runs of 4: a take that says "appears on cue". At 0:12 there's only `Name: my-shop`, as there was just
  before, and `Created my-shop` comes at 0:15, with no warning (rule 1).
- So it goes with `run ipython --no-banner`, `wait In [1]:`, `type import time; time.sleep(3); print("done")` and
  `cue 20 done`. And after `type status = "done"`, which prints nothing, `cue 12 done` still gives a take.
- This is wider than the first gap above. Nothing is typed ahead here, and the script waits for the prompt.

**5. With a shortest pause of 0, a `type` or `press` straight after a `run` goes wrong.** `greet.sh` is
`printf "Name? "; read name; echo "Hello, $name"`.

    reading 0..8s
    run sh greet.sh
    type Alice
    cue 9 Hello

- Right: the take shows `Name? Alice`, as it does with `reading 0.05..8s`. A pause of 0 is allowed, and the take
  has over a second of pause there.
- Seen, in 10 runs of 10: exit 0 with no warning, and the take shows `Name? lice` above `Hello, Alice`.
- With `press enter` for the `type`, the program never gets its line: exit 3, "the result didn't appear before the
  timeout". `run wc -c` and `press ctrl+d` time out too. Each did so in 5 runs of 5.
- With `run sh serve.sh` and `press ctrl+c`, where `serve.sh` is `touch started; echo Listening; sleep 20`, there's
  a take of `$ sh serve.sh^C`. The file isn't made, and the only warning is the usual one about exit code 130.
- A `wait Name?` before the `type` avoids it.

**6. A shell that's started on the line that activates a venv gets oncue's own prompt.**

    run python3 -m venv --without-pip v
    run . v/bin/activate && sh
    type exit

- Right: the demo's prompt, or sh's own, and nothing of oncue's. So it is if `sh` has a `run` of its own. This keeps
  to both of README.md's limits on the prompt.
- Seen: a take that shows `sh: 0: Bad substitution` and two rows of `${oncue_nothing[oncue_status=$?]-}…`.
  `. v/bin/activate && env` shows that text too.
- With `bash --norc` for `sh`: exit 3, "the command had already ended", while that shell waits at its prompt.

**7. Malformed times are read as speech if the blank line before them is missing too.** It takes both slips.

    1
    00:00:01,000 --> 00:00:03,000
    Hello
    2
    00:00:05,000 -> 00:00:06,000
    ship it

- Right: the file is refused at line 5, as README.md says of malformed times. With the blank line it's refused, and
  with a whole arrow `"ship it"` is at 0:05.
- Seen: `cues` exits 0, and puts `"ship it"` at 0:02.333. A pair of times with commas does the same in WebVTT.

### Gaps for the owner to decide

README.md or NOTES.md allows each of these, and each was seen.

- **A result matches inside a longer word or number.** `cue 8 0 failed` was met by `10 failed`, 2 s before the real
  `0 failed`, so the narrator would speak over the failures.
- **A result can be up long before its cue, on a dashboard that's drawn again and again.** One frame brought
  `db: ready` and, below it, `web: ready`. With `cue 6 web: ready` and `cue 10 db: ready`, both showed from 0:06, and
  the second cue was met by a redraw that changed nothing.
- **A synchronized update can be held half drawn.** A program put a frame between `ESC[?2026h` and `ESC[?2026l`, and
  took 100 ms over it. The take held on its first row for 4 s, which a terminal with that mode never shows.
- **A phrase can land on words that differ only in punctuation.** `"1.5 seconds"` was placed on `15 seconds`, and
  `"we'll"` on `well`.
- **Labels in subtitles count as speech.** `[upbeat music]` and `NARRATOR:` moved `"ship it"`, the first words that
  are spoken in a subtitle of 3 s, 1.8 s into it. It's marked as an estimate, but no more.
- **Some emoji differ when a take is played in tmux.** `✔️` and `⚠️` gained a space after them, and `👍🏽` lost its
  skin tone. Terminals disagree on those widths, so look at a take in the player that you'll use.
