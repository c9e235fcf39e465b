1
00:00:01,000 --> 00:00:03,500
One command runs the whole test suite.

2
00:00:04,000 --> 00:00:05,500
All green.

3
00:00:06,000 --> 00:00:10,000
Shipping is just as quick.

4
00:00:12,000 --> 00:00:15,000
Confirm, and we're live.
