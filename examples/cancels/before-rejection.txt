# Bob cancels one command, and then two that he built on are rejected. Nothing is reported twice.
clients ann bob
ann: create P
settle
offline bob
ann: create Q
ann: add P/T
bob: create Q
bob: add P/T
bob: assign P/T to bob
bob: move P/T to Q
bob: add Q/U
bob: cancel 5
online bob
settle
bob: kept
