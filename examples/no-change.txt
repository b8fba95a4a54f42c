# A step that changes nothing prints nothing, and settling doesn't wait for a node that's down.
clients ann bob
restart server
restart ann
online ann
ann: create P
offline ann
offline ann
settle
bob: create P
crash server
crash server
settle
wait 5
restart server
settle
