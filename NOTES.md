# Notes

## Open questions
- **What if a cue leaves too much room?** The spec only speaks of too little. But if the slowest typing and the longest pauses still end before the cue, it can't be met within the limits either. For now that cue is named too, and there's no take. The other choice is to break a limit, or to play a program slower than it ran.
- **Is a typing limit about each key or each line?** For now it's each line's average, as a typing test counts it, since keys that all come equally fast don't look human.

## Rules that must always hold
1. If I get a take, each result appears at the very moment that my narrator mentions it.
2. Everything on the screen came from the real run, in the order that it happened.
3. The typing is never faster or slower than I allowed, and no reading pause is shorter or longer.
4. My viewers can see whenever a wait has been shortened.
5. I'm only refused a take if no pacing could meet my cues, and I'm told every cue that's at fault.
6. Keys that I meant for a program are never typed at the shell after it has ended.

## Other rules
