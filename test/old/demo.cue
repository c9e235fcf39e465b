size 40x2
typing 500..1000
reading 0.1..1
run ./x
cue 1.1 B
