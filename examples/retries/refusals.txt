clients ann bob
ann: create P
ann: add P/T
settle
offline bob
ann: assign P/T to ann
ann: create Q
bob: assign P/T to bob
bob: create Q
bob: add Q/U
settle
online bob
settle
bob: kept
bob: retry 3
bob: retry 1 as U
bob: retry 1 into Nowhere
bob: retry 2 into Nowhere
ann: discard 2
bob: discard 2
bob: retry 2 as R
ann: release P/T
ann: move P/T to Q
settle
bob: retry 1
