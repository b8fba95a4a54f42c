# A rejected delete withdraws nothing. Ann's later commands are judged with the task still there.
clients ann bob
ann: create P
ann: add P/T
settle
offline ann
ann: delete P/T
ann: add P/T
ann: assign P/T to ann
ann: add P/U
bob: assign P/T to bob
bob: finish P/T
settle
online ann
