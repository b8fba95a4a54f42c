clients ann bob
offline bob
bob: create Lanuch
bob: add Lanuch/Docs
bob: create Office
bob: assign Lanuch/Docs to bob
bob: cancel 1
bob: kept
bob: retry 1 as Launch
online bob
