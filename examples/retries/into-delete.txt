# Bob puts his work into ann's P. His delete of his own P stays kept, and the rest go ahead.
clients ann bob
offline bob
ann: create P
bob: create P
bob: add P/T
bob: delete P/T
bob: delete P
online bob
settle
bob: retry 1 into P
settle
bob: retry 4
bob: discard 4
