clients ann bob cy
ann: create P
ann: add P/T
ann: add P/U
cy: kept
settle
cy: assign P/U to cy
cy: finish P/U
settle
offline bob
bob: create Q
bob: move P/T to Q
bob: delete Q/T
bob: move P/U to Q
bob: delete Q/U
ann: create Q
cy: assign P/T to cy
cy: finish P/T
settle
online bob
settle
bob: retry 1 into Q
settle
bob: retry 3
bob: discard 3
