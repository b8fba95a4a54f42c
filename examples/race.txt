# Two people go for the same task. Each sees it as theirs, until the server decides.
clients ann bob
ann: create Launch
ann: add Launch/Docs
settle
ann: assign Launch/Docs to ann
bob: assign Launch/Docs to bob
