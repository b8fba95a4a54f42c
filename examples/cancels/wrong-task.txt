clients ann bob
ann: create P
ann: add P/T
ann: assign P/T to bob
settle
offline bob
bob: delete P/T
wait 250
bob: cancel 1
bob: finish P/T
bob: discard 1
online bob
settle
bob: kept
