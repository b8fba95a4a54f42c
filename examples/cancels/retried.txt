clients bob
bob: create P
bob: add P/T
settle
offline bob
bob: create Q
bob: move P/T to Q
bob: assign Q/T to bob
bob: cancel 5
bob: cancel 3
bob: kept
bob: retry 5
bob: cancel 6
bob: retry 6
bob: kept
