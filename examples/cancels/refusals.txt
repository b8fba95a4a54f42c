clients ann bob
offline bob
ann: create P
bob: create P
bob: add P/T
bob: create Q
online bob
settle
offline bob
bob: cancel 1
bob: cancel 2
bob: cancel 3
bob: cancel 4
bob: add Q/T
bob: assign Q/T to ann
bob: cancel 4
bob: cancel 4
bob: cancel 5
bob: kept
