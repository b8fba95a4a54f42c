clients bob
bob: create P
bob: add P/T
settle
offline bob
bob: assign P/T to bob
bob: finish P/T
bob: add P/U
bob: cancel 3
online bob
settle
bob: kept
