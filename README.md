# oncue

oncue makes a terminal demo that keeps time with a voice-over that you've already recorded. You write a
script of the commands to run, the results to wait for, and the moments when the narrator mentions them.
Each of those moments is a *cue*. oncue runs the commands in a real shell, with natural typing. It then
adjusts the typing, the pauses and the waits, so that each result appears on its cue.

You get a recording, which is called a *take*, or else a list of the cues that can't be met. oncue needs
Linux and bash.

## Making a take

These are the main lines of example/launch.cue. They run two commands, and ask for `3 passed` to appear
4 seconds into the narration, and for `Live at` to appear at 13.5 seconds.

    run ./ship test
    cue 0:04 3 passed

    run ./ship deploy
    wait Deploy to production?
    type yes
    cue 0:13.5 Live at

    end 0:16

Build oncue, make a take from that script, and play it:

    stet build
    cd example
    ../tmp/main make launch.cue -o ../tmp/launch.cast
    ../tmp/main play ../tmp/launch.cast

**A script's commands really run,** in the current folder and with your rights. To try other cues
without running them again, do the two halves of `make` separately:

    ../tmp/main record launch.cue -o ../tmp/launch.run
    ../tmp/main fit launch.cue ../tmp/launch.run -o ../tmp/launch.cast

A take is an asciicast v2 file, which starts when the narration does. If a wait had to be shortened, the
take shows a *mark* for as long as it lasts, such as `>> 8.5s wait shortened to 4.2s`. If a cued result
would vanish before it could be read, the take rests on it for a moment, which is called a *hold*.

The exit code is 1 if a cue can't be met, 2 for a bad script or file or a cue that can't be placed in the
narration, and 3 if the demo went wrong.

## What's proved, and what's tested

Stet's compiler proves the rules below for every input. The proofs start from the script and any subtitles
once they've been read, and from the terminal's output and its measured times. They end at the take's frames.

- **Cues are timed exactly.** The output that was found to bring a cued result is first shown at the cue's time,
  to the microsecond, and the take ends at the script's `end`.
- **All that's shown is real.** The run has all the output that was read from the terminal, once and in order,
  and nothing else. Each frame is drawn from all the output that the take has reached, and from no other.
- **Typing and pauses keep to your limits.** That goes for each line's average speed, from its first key to
  Enter, and for each reading pause, except that the first may be longer.
- **Shortened waits are marked.** A wait keeps its measured length, or else is shortened to no less than 0.8s. A
  mark is asked for all through each shortened wait, and at no other time. Drawing it is only tested.
- **Only a cued result is held,** and for no more than the longest pause. One that was found to vanish is held
  for at least the shortest pause, and for a frame if the longest allows. A hold shows all its output as it
  begins.
- **A take is refused for only two reasons.** One is that no pacing could meet every cue within the limits
  above, keeping the typist's rhythm. The other is that a cue's longest pause is 0, so it can't be held, and its
  result was found to be wiped at once in the pacing that was picked.
- **One refusal has every cue that's at fault,** and no other. If a cue can't be reached from the one before it,
  the refusal has the exact time that's lacking or left over.
- **A cue that quotes the narrator is placed on those words.** Its time is the start of its first word, plus any
  shift, at the place that you picked, or else at the only place. It's called an estimate exactly when that
  word's time is one. Placing fails only if a cue can't be placed, and then lists every such cue, in order, and
  no other.
- **Placing comes first.** A take is made from your script with the placed times written in, and nothing else
  changed. `make` runs no command until every cue is placed, and `cues`, which lists the times, runs none.
- **No key of a `type` or a `press` is sent once its command has been seen to end.**
- **Showing the output that came along with a result keeps the run in order,** and doesn't shorten the next wait.
  That step brings forward neither the next result nor anything that came more than 20 ms later.
- **A take has the size that you asked for.** With `--exact-size` it has the script's columns and rows, and
  otherwise it has one more row.

Everything else is only tested:

- **Finding a result on the screen, and telling it from the echo of what was typed, is only tested.** If it's
  found too late or too soon, the take shows it off its cue, with no warning. "Known limits" has some cases.
- So is finding which results vanish, or are wiped at their cues, and picking the pacing in which a wipe is judged.
  A mistake there could drop a hold, or cause or prevent a refusal.
- Tests check that a cue shows all the output that came with its result, or else the rest of that line, without
  hiding the result, and that the rest of the line doesn't reveal the next one.
- Tests check that bash is driven properly: that a command is seen to start and end, that each key reaches it,
  that those it didn't read are thrown away, and that its times are measured.
- Tests check how scripts and subtitles are read, how each word is timed, and how the script, the options, the
  narration and the run are passed from one step to the next.
- Tests check that a mark can be seen, says the right thing and hides no text, and that the rest of the picture is
  the demo's screen. They also check that `--exact-size` changes no timing.
- Tests check the wording of messages, including the order and the count of a refusal's cues, the reason that a cue
  can't be placed, and that the times that `cues` prints read back as the ones that were placed.
- Tests check saving and loading a run, writing a take and playing it, and that an old run gives the same take as
  ever.

The tests watch finished takes through a terminal emulator, for both written and generated demos, and those in
test/ run the built program on a real pseudo-terminal. The emulator, and turning pictures into escape sequences,
come from Stet's extra/tui and are taken on trust. Takes haven't been tried in other players.

The rest of this page is the fine print.

## Scripts

| Line | What it does |
|-|-|
| `run COMMAND` | Waits for the prompt, pauses for reading, and types the command and Enter |
| `type TEXT` | Pauses, and types a line into the running command |
| `press KEY` | Pauses, and presses a key such as `q`, `down`, `enter` or `ctrl+c` in the running command |
| `wait TEXT` | Waits until the command shows this text |
| `cue TIME TEXT` | The same, and the take shows it at that time, such as `12.5`, `1:02.500` or `"all green"` |
| `end TIME` | Makes the take end at that time. It's optional |
| `typing 45..130 wpm` | The slowest and the fastest that a line may be typed |
| `reading 0.8..8s` | The shortest and the longest reading pause |
| `timeout 60s` | How long a result, or the end of a command, may really take |
| `size 80x24` | The screen, from 40x2 to 500x200 |
| `seed 1` | Picks the typist's rhythm |

The settings are shown with their defaults. `size` and `seed` go before the first `run`, and the
others apply to the lines below them. A line that begins with `#` is a comment.

`type` types everything after the one space that follows its word, so a line keeps its indentation.
Otherwise, spaces before a line's word, before its text and at its end are dropped.

Between two cues, time goes first to a natural pace of typing and reading, then to showing waits at
their real length, and then to slower typing and longer pauses. NOTES.md has the finer rules.

**Only a `wait` makes sure that a program is ready** for a `type` or a `press`. Without one, the real run gives it
the shortest pause, and at least 50 ms from the start of the command or from the last key. The take's pause
may still be 0.

A `type` or a `press` fails if its command has ended, and keys that a command never read are thrown away,
so that the shell doesn't run them. oncue does that from a hook in `PROMPT_COMMAND`, and from `PS1`. A
demo may change those and `PS0`, with two limits:

- If it removes the hook, it mustn't also set `PS0` or `PS1`. Unsetting `PROMPT_COMMAND` or replacing its
  whole list removes the hook, and before bash 5.1 so does setting it.
- A hook that it appends to that list, by `PROMPT_COMMAND+=(...)`, mustn't set `PS0` or `PS1`.

## Cues on the narrator's words

Give `make` or `fit` your subtitles with `--narration FILE`, and a time may be a quoted phrase. It means the
moment that its first word begins. Plain times mix freely with these. example/narrated.cue is the same demo with
these cues:

    cue "all green" 3 passed
    cue "we're live"+0.25 Live at
    end narration+1

So the run that you recorded above serves for it too:

    ../tmp/main fit narrated.cue ../tmp/launch.run --narration launch.srt -o ../tmp/narrated.cast

After a phrase, as in `"ship it"#2-0.5`, `#2` picks the second place where it's said, counting overlapping ones.
Then `+` or `-` and a length of time may shift it. `narration`, for `end` only, is the latest end of any subtitle.
A phrase needs a word, and can't contain `"`. `record` needs no narration, and a saved run serves for any.

The file is SRT or WebVTT, in UTF-8. Headers, notes, styles, identifiers, settings and tags aren't speech.
`&amp;`, `&lt;`, `&gt;`, `&nbsp;`, `&quot;`, `&apos;`, `&lrm;`, `&rlm;` and numbered entities, such as `&#39;` or
`&#x27;`, stand for their characters. Any other is read as it's written. Subtitles may overlap, but a file is
refused, with its line, if it has none, or if its times are malformed or out of order.

Spaces, `—`, `–`, `…`, `...` and `--` separate words, and in subtitles so does `<br>` or `<br/>`. A single hyphen
or dot doesn't. Words are compared whole, by their letters and digits alone, in any case. A phrase may run across
lines and subtitles.

**Subtitles don't time every word, so some cues are estimates.** WebVTT's inner timestamps, such as
`<00:04.200>`, cut a subtitle into stretches, and otherwise it's one stretch. Of the n words that begin in a
stretch, word k, counting from 0, is taken to begin k/n of the way through, rounded down to a millisecond.
Unless k is 0, the narrator may really say it sooner or later. For an exact cue, quote from the start of a
stretch.

`cues` lists the times, and runs nothing. It marks the estimates, as a take's cue sheet and refusals do.

    ../tmp/main cues narrated.cue --narration launch.srt

That prints:

    0:04.000  line 5: "all green"
    0:13.750  line 10: "we're live"+0.25 (estimated)
    0:16.000  line 12: narration+1

A cue or `end` can't be placed if:

- its phrase isn't said, or is said fewer times than its `#` asks;
- its phrase is said several times and it has no `#`;
- its time is below 0 or over 100 hours;
- it isn't later than the nearest cue above it that has none of those three faults.

One message then names them all, and nothing is run. That goes for a script with only plain times too. `record`
doesn't check the order of cues, since they can be changed before `fit`.

## When a result appears

For `wait` and `cue` alike, a result appears at the first moment, since the last key or result, that
the command brings its text onto the screen. It may print the text, or change only a part of it by
backspaces, cursor moves or erasing. Text that was already there doesn't count unless it's printed
afresh, and nor does the echo of a typed line, which has its own rule below. Unicode's direction marks, embeddings,
overrides and isolates count for nothing, in the output or in a result. If bash can't parse a line, its complaint is that
line's result. The shell's prompt is never one.

A half-finished overwrite doesn't count, so replacing `19` by `20` never shows `29`. Output doesn't say
where an overwrite ends, so the rule is this: **a change is half-finished if, within 20 ms, the program
leaves it in place and changes another part of the text.** These are its limits:

- If an overwrite stalls for longer than that, or has over 4 KB of output or a scroll of the screen in
  its middle, its first half counts.
- Two changes to different parts of a result, less than 20 ms apart, are taken as one. So the text
  between them doesn't count.
- Old text that's partly erased and put back within 20 ms is taken to have stayed.
- Text that only an erasure brings may not count, if the same burst of output goes back over it.

A result of several lines isn't noticed if they only come together by scrolling a part of the screen.
A flood that keeps clearing several lines, thousands of times a second, is recorded several times more
slowly than other output while a result is awaited.

### Typed lines

Nothing in the line of a `run` is ever a part of a result. For a `type`, **a typed character is an echo whenever
it's in the place where it was typed,** however often it's erased and drawn again. So is the prompt to its left,
if they're drawn again in one go. That place is kept until the next `run`, or until another line is typed there.

**A result can only include an echo if the program has drawn over that line or its prompt, and some of the
result's text there is new.** These are the limits:

- A result that only repeats typed text, in the very same place, is missed. If `> deploy to staging` becomes
  `Deployed to staging`, you can cue that, but not `staging` alone.
- A typed line that's drawn again somewhere else, even one column along, counts as a result.
- So may a line that's typed ahead, or that hasn't begun to show by the time of Enter.
- A preview that comes while you type can show a result before its cue.

## What a cue shows

Output that comes in one go with a cued result, meaning within 20 ms of it, shows at the cue too, before
any hold. So viewers see the screen that the program finished drawing. Later output comes after the hold.

**If that output would bring on the script's next result, or leave this one off the screen, the take
holds at the end of the result's line instead,** or on the result itself if even that is too far. The
screen may then be half drawn. An old copy of the result doesn't stand in for it, but one that's drawn
again does.

**A cued result that would leave the screen before the next reading pause is over is held for a pause of
its own,** even if it comes back later. If there's no room for that, there's no take. A later redraw that
puts it back within 20 ms of the real run needs no hold.

The 20 ms are measured as oncue reads the output. So such a burst of output can be cut short on a very
busy machine, or if it's hundreds of KB long, or has thousands of cursor moves before its result on a very
large screen.

## The size of a take

A take has one more row than the demo's screen, where its marks go.

With `--exact-size`, `make` and `fit` give a take of just the script's size, which `play` accepts in a
window of that size. Any saved run serves, and the timing is the same. The mark then goes in empty space
on the screen, at the bottom right if there's room, and hides no text. On a crowded screen it shrinks to
`>> wait shortened` or `>>`. **If even that doesn't fit, the bottom row is highlighted in the mark's colors,
with no words.**

## Saved runs

Every `fit` checks that the saved run belongs to its script, and that its output is in order, but can't tell if
that output was edited.

A saved run keeps what it recorded, including what a hold shows. Record it again to get a newer version's
fixes to that. Which results need a hold is decided at each `fit`.

## Known limits

These are known and unfixed, along with the limits that the sections above give.

- `press alt+X` sends Alt and a small x.
- A shell that's started on the line that activates a venv, as in `run . v/bin/activate && sh`, gets oncue's
  prompt code. Giving it its own `run` avoids that.
- If `PS0` is slow, its time passes in the pause before a key, with no mark.
- A result matches inside a longer word or number, as `0 failed` does in `10 failed`.
- On a dashboard that's drawn again and again, a result can be up before its cue.
- A slow synchronized update, which a terminal would show all at once, is held half drawn.
- Malformed subtitle times are read as speech if the blank line before them is missing too.
- Only the listed entities are decoded, so another, such as `&mdash;`, can hide a repeat of a phrase.
- Punctuation is ignored, so `"1.5 seconds"` matches `15 seconds`.
- Labels such as `[upbeat music]` count as speech, and the lines of rolling captions count as repeats.
- A phrase inside a Japanese sentence isn't found, since no spaces separate its words.
- With `--exact-size`, the shortest mark, `>>`, can read as output.
- Some emoji differ between players, so look at a take in the player that you'll use.
