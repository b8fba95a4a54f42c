# A delete of a project follows `as`, but not a chain of replacements that has an `into`.
clients ann bob
offline bob
ann: create P
ann: create Q
settle
bob: create P
bob: delete P
bob: cancel 2
bob: cancel 1
bob: retry 1 as Q
bob: create R
bob: delete R
bob: cancel 4
bob: retry 4 as S
online bob
settle
bob: retry 3 into Q
bob: retry 2
