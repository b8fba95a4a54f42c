# With the options in faults.args, messages are lost and repeated, and nodes crash.
clients ann bob
ann: create P
bob: create P
bob: add P/T
ann: add P/T
settle
bob: kept
ann: kept
