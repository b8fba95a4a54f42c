# While ann is offline, one task is moved away and back, one is also taken, and one just moved.
clients ann bob
ann: create P
ann: create Q
ann: add P/Back
ann: add P/Taken
ann: add P/Mine
settle
offline ann
ann: delete P/Back
ann: delete P/Taken
ann: assign P/Mine to ann
ann: delete P/Mine
bob: move P/Back to Q
bob: move Q/Back to P
bob: move P/Taken to Q
bob: assign Q/Taken to bob
bob: move P/Mine to Q
settle
online ann
