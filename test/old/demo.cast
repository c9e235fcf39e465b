{"version":2,"width":40,"height":3}
[0.000000,"o","\u001b[?2026h\u001b[?25l\u001b[0m\u001b[2J\u001b[?7l\u001b[1;40H \u001b[2;40H \u001b[?7h\u001b[1;1H\u001b[?25h\u001b[?2026l"]
[0.006404,"o","\u001b[?2026h\u001b[?25l\u001b[?7l\u001b[1;1H\u001b[0;1;32m$\u001b[0m\u001b[?7h\u001b[1;3H\u001b[?25h\u001b[?2026l"]
[0.274434,"o","\u001b[?2026h\u001b[?25l\u001b[?7l\u001b[1;3H.\u001b[?7h\u001b[1;4H\u001b[?25h\u001b[?2026l"]
[0.280744,"o","\u001b[?2026h\u001b[?25l\u001b[?7l\u001b[1;4H/\u001b[?7h\u001b[1;5H\u001b[?25h\u001b[?2026l"]
[0.300000,"o","\u001b[?2026h\u001b[?25l\u001b[?7l\u001b[1;5Hx\u001b[3;9H\u001b[0;30;43m >> 2.1s wait shortened to 0.8s \u001b[0m\u001b[?7h\u001b[1;6H\u001b[?25h\u001b[?2026l"]
[0.320000,"o","\u001b[?2026h\u001b[?25l\u001b[2;1H\u001b[?25h\u001b[?2026l"]
[1.100000,"m","B"]
[1.100000,"o","\u001b[?2026h\u001b[?25l\u001b[?7l\u001b[1;1HB\u001b[1;3H   \u001b[3;9H                                \u001b[?7h\u001b[2;1H\u001b[?25h\u001b[?2026l"]
[1.103119,"o","\u001b[?2026h\u001b[?25l\u001b[?7l\u001b[2;1H\u001b[0;1;32m$\u001b[0m\u001b[?7h\u001b[2;3H\u001b[?25h\u001b[?2026l"]
[2.103119,"o",""]
