# Only a command that's pending and has been sent is refused as too late.
clients bob
bob: create Lanuch
bob: cancel 1
settle
bob: cancel 1
crash server
bob: create P
offline bob
bob: create Q
crash bob
bob: cancel 2
restart bob
bob: cancel 2
bob: cancel 3
bob: cancel 3
bob: cancel 4
