# Ann hears that bob finished the task while her delete is pending, and then she crashes.
clients ann bob
ann: create P
ann: add P/T
settle
crash server
ann: delete P/T
wait 15
restart server
bob: assign P/T to bob
bob: finish P/T
wait 30
crash ann
restart ann
