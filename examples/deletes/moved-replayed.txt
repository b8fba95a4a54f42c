# Ann hears that bob moved the task while her delete is pending, so its row comes back.
clients ann bob
ann: create P
ann: add P/T
ann: create Q
settle
bob: move P/T to Q
wait 14
ann: delete P/T
settle
ann: delete Q/T
