# Notes

## Rules that must always hold
1. If I get a take, each result comes onto the screen at the very moment that my narrator mentions it, and not before, however my program draws it. I'm never told that a result didn't appear when my command plainly showed it while I waited. My typed line never passes for a result, and never hides one that my program drew.
2. Everything on the screen came from the real run, in the order that it happened.
3. The typing is never faster or slower than I allowed, and no reading pause is shorter or longer.
4. My viewers can see whenever a wait has been shortened.
5. I'm only refused a take if no pacing could meet my cues, and one refusal tells me every cue that's at fault.
6. Every key that I give a running command reaches that command, with any indentation and whatever my shortest pause. The shell never runs those keys once the command has ended.
7. While my narrator speaks of a result, viewers see the screen that my program finished drawing, unless that would hide the result or reveal the next one. A cued result that leaves the screen before it could be read is held, even if it comes back later.
8. A cue lands only on words that my narrator says, and I hear of every cue that can't be placed before any command runs. A phrase that's said twice is never placed without my choosing, even after a dash or in quotation marks.
9. From one saved run, even an old one, the same cue times and options give byte for byte the same take. So phrases give the take that I'd get by writing in the times that `cues` prints.
10. With `--exact-size`, my take has just the columns and rows that my script asks for.

README.md's limits on drawing are accepted exceptions to rules 1 and 7, and its limits on the prompt to rule 6. Rule 5 has one below, under "Pacing and refusals". README.md's "Known limits" are the other places where the program falls short.

## Other rules

### Scripts
- Times go to the millisecond. A plain time or a shift that's written as over 100 hours is a mistake in the script, as is `#0`, so it's reported alone.
- The spaces that indent a `type` are keys like any others, for the typing limits and for the echo. A tab among them is refused, and so is a text of only spaces.
- After `record`, a script may change its cues and its narration, its slowest typing speed, its longest pause and its timeouts. If the keys, their rhythm, the results, the shortest pauses or the size differ, `fit` asks for a new run.

### Subtitles
- Subtitles that are given are read and checked, even if the script doesn't need them.
- `#` counts in the file's order, even where subtitles overlap and a later place is said sooner.
- Any of Unicode's spaces separates words, and so does `&nbsp;`. `<br>` may be in capitals, or have a space before its slash. No other tag separates words, and nor do two dots. An entity's number is Unicode's, and needs its semicolon.
- Accents and vowel signs belong to their letters, however they're encoded, so `resume` doesn't match `résumé`. `ß` matches `SS`. Turkish `ı` and `İ` match `i`, since they can't be told apart once case is ignored. Signs such as `½` count as digits.
- A word begins at its first letter or digit, which decides its stretch if a timestamp is inside it.
- A tag begins with `<` and a letter or `/`, and ends with `>` on the same line. SRT's `{\an8}` is a tag too, and so is a timestamp in SRT, which cuts nothing. Any other `<` is text.
- Subtitles' times have three digits of milliseconds. In SRT they need their hours, and may have a dot for the comma. A subtitle may have no length, or no words, and still counts for `narration`.
- Text that belongs to no subtitle is refused as a missing pair of times, and a malformed inner timestamp is refused too. A WebVTT note lasts until a blank line, whatever is in it. A pair of times begins a new subtitle even if the blank line before it is missing.

### The real run
- The shell is bash with no startup files, history file or `!` expansion, and its prompt is `$ `. It gets the user's variables, with a UTF-8 locale if they have none that's installed. `set -v` shows oncue's hook at each prompt.
- The real run types as fast and pauses as briefly as allowed, but sends a command no key within 20 ms of its result. A take slows those down, along with any output that came meanwhile.
- A key that follows a `run` waits until bash has started the command or asked for another line of it, but for no more than 3s. If bracketed paste is off, as it is before bash 5.1, each further line of a command waits that long. A take shows that time as its reading pause, with no mark. Rule 6 can't cover a program that throws early keys away.
- A command has ended as soon as the shell takes over again, even if its prompt is slow to come. One that exits with an error only gets a warning, since a demo may mean to show one.
- The demo waits for its last command to end, so stop a server with `press ctrl+c`. Whatever is left in the background is then ended.

### Results
- A result has to appear before its command ends, and has to fit on the screen.
- In a result, case matters, but styles and the size of gaps don't. Any of Unicode's spaces is a gap. The end of a line is a gap unless it wraps. A result of only spaces and direction marks is refused as empty.
- Text that only looks the same doesn't match, such as `é` for `e` and a combining accent, or `✔` for its emoji form.
- Text that comes back, as when a full-screen program ends, counts as brought onto the screen.
- Bash's complaint about a line that it can't parse is known by the `bash: ` that begins each of its lines.
- The echo of a `press` counts as a result. So `press ctrl+c` can cue `^C`, and after `press 2`, a cue on `2` may be met by that key.
- In a running command, the echo of a typed line is what repeats its keys as they're typed. If only a part has come by the time of Enter, the rest is expected to follow it. If none has, whatever follows is the command's own output.

### Holds
- A cued result counts as leaving the screen if it would be off it when its command ends or by the end of the next pause, or is wiped by the output that came with it. So it does if it's off the screen for more than 20 ms of the real run at a stretch, at any time until that pause is over. After the pause the result has been read, so it may go, even if its command still runs. The next prompt doesn't stand in for it, and nor does the typed command.
- A take may also hold a cued result, for anything up to the longest pause, when the script's next line is another result. Holds aren't marked.
- What comes in one go with a result shows with it for `wait` too, since a `wait` may become a `cue` after `record`. The shell's next prompt is left out of it.
- For what a cue shows, the script's next result only counts if no key comes before it, since it can't appear until after that key.

### Pacing and refusals
- The idle prompt before the first command has nothing to read, so it has no upper limit.
- A cue with too much room, even for the slowest typing and the longest pauses, is named and gives no take.
- With a longest pause of 0, only a result that's wiped at once is refused. One that's wiped later isn't, however briefly it shows.
- An accepted exception to rule 5: a cue that can't be held is followed at once by a `type` or `press` whose shortest pause is 0, and is wiped within 20 ms. It's named as wiped just if that pause gets no time, as when the next cue leaves none to spare, or so little that its share rounds to nothing. If the next cue can't be met, the pause is taken at its natural length, so moving that cue by only the time that's asked for can bring a second refusal.
- One refusal names the cues in the script's order. A cue that's wiped and whose time can't be met gets a line for each fault, and is counted once.
- If there's no new take, any file that it would have replaced is kept.

### Takes
- A take is redrawn from the real output through a terminal emulator, in frames of 20 ms. So it has no scrollback, bell or window title, and output that's replaced within one frame isn't seen.
- With `--exact-size`, a mark has the longest wording that fits in empty space, at the end of a row if it can, and as low and as far right as it can. So it may move or shrink as output comes. Spaces that the program colored or underlined are only used if no empty ones will do.
- A bottom row that serves as the mark turns black on yellow, or yellow on black if it has a yellow background already.
- `play` refuses a terminal that's smaller than the take, and a recording that does more than draw.
- `play` erases and scrolls nothing at the end of an exact-size take. The viewer's prompt goes below it if the window has a row to spare, and otherwise where the demo's cursor is. It knows such a take by `"exact_size":true` in its header.
