#!/usr/bin/env python3
"""Cues real runs on the narrator's words, and places an hour of them."""
from pathlib import Path

from helpers import cpu_seconds, oncue, write

write("voice.srt", """1
00:00:04,000 --> 00:00:06,000
<i>All green!</i> Now we
ship it –

2
00:00:07,000 --> 00:00:09,000
and we’re live.
""")
write("retake.vtt", """WEBVTT

00:03.000 --> 00:08.000
The tests are <00:04.200>all green, so <00:05.700>ship it &amp; relax.

00:08.000 --> 00:11.000
Ship it, and <00:00:09.400>we're live.
""")
write("app.sh", "touch ran; echo 3 passed; sleep 0.3; echo Uploading; sleep 1; echo Live at\n")
DEMO = """typing 200..1000 wpm
reading 0.2..8s
run sh app.sh
cue {} 3 passed
cue {} Uploading
cue {} Live at
end {}
"""

# Nothing runs for `cues`, or if a cue can't be placed.
write("demo.cue", DEMO.format('"all green"', '"SHIP it, and"', '"we\'re live"+0.25', "narration+1"))
listing = oncue("cues demo.cue --narration retake.vtt").stdout
write("bad.cue", DEMO.format('"all red"', '"ship it"', '"live"', '"live"'))
assert "3 cues can't be placed" in oncue("make bad.cue --narration retake.vtt -o take.cast", code=2).stderr
assert "--narration" in oncue("make demo.cue -o take.cast", code=2).stderr
assert not Path("ran").exists() and not Path("take.cast").exists()

sheet = oncue("make demo.cue --narration voice.srt -o take.cast").stderr
assert '''0:07.916  line 6: "Live at" appears on cue with "we're live"+0.25 (estimated)''' in sheet, sheet
assert '[7.916000,"m","Live at"]' in Path("take.cast").read_text()

write("tight.cue", DEMO.format('"all green"', '"now we"', '"ship it"', "9"))
errors = oncue("make tight.cue --narration voice.srt -o tight.cast", code=1).stderr
assert 'at 0:05.333 with "ship it" (estimated) leaves too little room' in errors, errors

# A run needs no narration, and gives the take that the listed times would.
oncue("record demo.cue -o demo.run")
oncue("fit demo.cue demo.run --narration retake.vtt -o spoken.cast")
write("plain.cue", DEMO.format(*(line.split()[0] for line in listing.splitlines())))
oncue("fit plain.cue demo.run -o plain.cast")
assert Path("spoken.cast").read_bytes() == Path("plain.cast").read_bytes()


def place_an_hour(word, phrase):
    """Places 1,000 cues in 12,000 words. Cue n is on the first word of subtitle n."""
    def clock(ms):
        return f"{ms // 3600000:02}:{ms // 60000 % 60:02}:{ms // 1000 % 60:02},{ms % 1000:03}"

    write("hour.srt", "".join(
        f"{n}\n{clock(n * 3600)} --> {clock(n * 3600 + 3500)}\n{' '.join(word(12 * n + k) for k in range(12))}\n\n"
        for n in range(1000)
    ))
    write("hour.cue", "run a\n" + "".join(f"cue {phrase(12 * n)} R\n" for n in range(1000)))
    spent = cpu_seconds()
    times = [line.split()[0] for line in oncue("cues hour.cue --narration hour.srt").stdout.splitlines()]
    spent = cpu_seconds() - spent
    assert times == [f"{n * 36 // 600}:{n * 36 % 600 / 10:06.3f}" for n in range(1000)]
    assert spent < 1, spent


place_an_hour(lambda at: f"Слово{at},", lambda at: f'"слово{at} слово{at + 1}"')
place_an_hour(lambda at: "go", lambda at: f'"go go go go"#{at + 1}')
