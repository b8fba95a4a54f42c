# Ann sees the task as done by her, but it's bob who finished it. Once she knows, she can delete it.
clients ann bob
ann: create P
ann: add P/T
settle
offline ann
ann: assign P/T to ann
ann: finish P/T
ann: delete P/T
bob: assign P/T to bob
bob: finish P/T
settle
online ann
settle
ann: delete P/T
