# Bob's add has been sent, but goes with the unsent create that it depends on.
clients ann bob
offline bob
bob: create A
crash bob
online bob
restart bob
bob: add A/x
bob: create B
bob: cancel 2
bob: cancel 1
settle
bob: kept
