# While he's offline, bob builds on a project whose name ann has just taken.
clients ann bob
offline bob
ann: create Launch
settle
bob: create Launch
bob: add Launch/Docs
bob: assign Launch/Docs to bob
bob: create Office
online bob
