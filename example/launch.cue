size 72x14
seed 7

# "One command runs the whole test suite... all green."
run ./ship test
cue 0:04 3 passed

# "Shipping is just as quick. Confirm, and we're live."
run ./ship deploy
wait Deploy to production?
type yes
cue 0:13.5 Live at

end 0:16
