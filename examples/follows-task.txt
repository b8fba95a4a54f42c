# Bob's pending assignment follows its task, which ann moves and then releases.
clients ann bob
ann: create P
ann: create Q
ann: add P/T
settle
offline bob
bob: assign P/T to bob
ann: assign P/T to ann
ann: move P/T to Q
wait 10
crash bob
online bob
restart bob
ann: release Q/T
settle
