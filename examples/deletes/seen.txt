# Ann deletes a task that she finished, and one that she sees as done by bob.
clients ann bob
ann: create P
ann: add P/T
settle
ann: add P/U
bob: assign P/T to bob
bob: finish P/T
settle
offline ann
ann: assign P/U to ann
ann: finish P/U
ann: delete P/U
ann: delete P/T
ann: delete P
