# Bob cancels a move, so the task isn't where he saw it when he deleted it.
clients bob
bob: create P
bob: add P/T
bob: create Old
settle
offline bob
bob: move P/T to Old
bob: delete Old/T
bob: cancel 4
online bob
