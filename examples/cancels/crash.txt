clients ann bob
offline bob
bob: create A
bob: create B
crash bob
bob: cancel 1
restart bob
bob: cancel 01
crash bob
restart bob
bob: kept
online bob
