     0  ann     queued ann#1 `create P`
     0  ann       + P
    10  server  accepts ann#1
    20  ann     confirmed ann#1 `create P`
    20  bob       + P
    20  bob     goes offline
    20  ann     queued ann#2 `create Q`
    20  ann       + Q
    21  ann     queued ann#3 `add P/T`
    21  ann       + P/T (unclaimed)
    22  bob     queued bob#1 `create Q`
    22  bob       + Q
    23  bob     queued bob#2 `add P/T`
    23  bob       + P/T (unclaimed)
    24  bob     queued bob#3 `assign P/T to bob`
    24  bob       ~ P/T (unclaimed) -> P/T (assigned to bob)
    25  bob     queued bob#4 `move P/T to Q`
    25  bob       ~ P/T (assigned to bob) -> Q/T (assigned to bob)
    26  bob     queued bob#5 `add Q/U`
    26  bob       + Q/U (unclaimed)
    27  bob     cancelled bob#5 `add Q/U`
    27  bob       - Q/U (unclaimed)
    28  bob     comes online
    30  server  accepts ann#2
    31  server  accepts ann#3
    38  server  rejects bob#1: there's already a project called Q
    38  server  rejects bob#2: the project already has a task called T
    38  server  withdraws bob#3
    38  server  withdraws bob#4
    38  server  withdraws bob#5
    40  ann     confirmed ann#2 `create Q`
    40  bob       - Q
    40  bob       ~ Q/T (assigned to bob) -> P/T (assigned to bob)
    40  bob       + Q
    41  ann     confirmed ann#3 `add P/T`
    41  bob       - P/T (assigned to bob)
    41  bob       + P/T (unclaimed)
    48  bob     REJECTED bob#1 `create Q`: there's already a project called Q
    48  bob       withdrawn with it: bob#4 `move P/T to Q`
    48  bob     REJECTED bob#2 `add P/T`: the project already has a task called T
    48  bob       withdrawn with it: bob#3 `assign P/T to bob`
    48  bob     kept bob#1 `create Q`: there's already a project called Q
    48  bob       kept with it: bob#4 `move P/T to Q`
    48  bob     kept bob#2 `add P/T`: the project already has a task called T
    48  bob       kept with it: bob#3 `assign P/T to bob`
    48  bob     kept bob#5 `add Q/U`: it was cancelled

Everyone sees:
  P
  P/T (unclaimed)
  Q
Commands: 3 accepted, 2 rejected, 3 withdrawn
Messages: 12 sent, 0 lost, 0 duplicated
Crashes: 0
