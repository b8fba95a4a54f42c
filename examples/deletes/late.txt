# Ann, offline, deletes a task that she sees as unclaimed, while bob takes and finishes it.
clients ann bob
ann: create P
ann: add P/T
settle
offline ann
ann: delete P/T
bob: assign P/T to bob
bob: finish P/T
settle
online ann
