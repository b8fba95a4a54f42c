clients ann bob
offline bob
ann: create Launch
settle
bob: create Launch
bob: add Launch/Docs
bob: assign Launch/Docs to bob
bob: kept
online bob
settle
crash bob
bob: retry 1
restart bob
offline bob
bob: kept
bob: retry 1
bob: retry 1 as Relaunch
bob: retry 1 as Again
bob: kept
