# Bob's Launch loses to ann's, so he puts his work into hers. One title is taken there too.
clients ann bob
offline bob
ann: create Launch
ann: add Launch/Docs
settle
bob: create Launch
bob: add Launch/Docs
bob: assign Launch/Docs to bob
bob: add Launch/Logo
online bob
settle
bob: kept
bob: retry 1 into Launch
bob: retry 2 as Manual
bob: kept
