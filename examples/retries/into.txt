clients ann bob
offline bob
ann: create Launch
ann: add Launch/Docs
settle
bob: create Launch
bob: add Launch/Docs
bob: add Launch/Logo
bob: assign Launch/Docs to bob
bob: assign Launch/Logo to ann
bob: finish Launch/Docs
online bob
settle
bob: retry 1 into Launch
settle
bob: retry 2 as Manual
