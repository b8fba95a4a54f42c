# Each of these refusals is given on the spot. A client's name may have a colon inside it.
clients ann ops:night
ann: create Launch
ann: create launch
ann: create Launch
ann: add Launch/T
ann: add Launch/T
ann: add Nowhere/T
ann: release Launch/T
ann: move Launch/T to Launch
ann: delete Launch
ann: assign Launch/T to ops:night
ann: finish Launch/T
ann: delete Launch/T
settle
ops:night: finish Launch/T
ops:night: release Launch/T
ops:night: finish launch/T
