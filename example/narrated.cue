size 72x14
seed 7

run ./ship test
cue "all green" 3 passed

run ./ship deploy
wait Deploy to production?
type yes
cue "we're live"+0.25 Live at

end narration+1
