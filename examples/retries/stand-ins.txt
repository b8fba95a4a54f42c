clients ann bob
offline bob
ann: create A
ann: create B
settle
bob: create A
bob: create B
bob: add A/x
bob: move A/x to B
online bob
settle
bob: retry 1 as A2
settle
offline bob
ann: create B2
settle
bob: retry 2 as B2
online bob
settle
bob: kept
bob: retry 7 as B3
bob: retry 4
