# Bob's work on ann's tasks is kept with his rejected project, and he puts it into hers.
clients ann bob
ann: create P
ann: add P/T
ann: add P/U
settle
offline bob
ann: create Q
ann: add Q/U
bob: create Q
bob: move P/T to Q
bob: delete Q/T
bob: move P/U to Q
bob: assign Q/U to bob
online bob
settle
bob: retry 1 as P
bob: kept
bob: retry 1 into Q
