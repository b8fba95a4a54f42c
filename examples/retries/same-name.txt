clients ann bob
ann: create P
ann: create Q
ann: add Q/x
ann: add Q/y
settle
offline bob
bob: add P/T
bob: assign P/T to bob
bob: move Q/x to P
bob: assign Q/y to bob
ann: delete P
ann: create P
ann: delete Q/y
ann: add Q/y
settle
online bob
settle
bob: retry 1
bob: retry 4
bob: retry 1 into P
bob: retry 3 into P
