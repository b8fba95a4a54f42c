     0  ann     queued ann#1 `create P`
     0  ann       + P
     1  ann     queued ann#2 `create Q`
     1  ann       + Q
     2  ann     queued ann#3 `add Q/x`
     2  ann       + Q/x (unclaimed)
     3  ann     queued ann#4 `add Q/y`
     3  ann       + Q/y (unclaimed)
    10  server  accepts ann#1
    11  server  accepts ann#2
    12  server  accepts ann#3
    13  server  accepts ann#4
    20  ann     confirmed ann#1 `create P`
    20  bob       + P
    21  ann     confirmed ann#2 `create Q`
    21  bob       + Q
    22  ann     confirmed ann#3 `add Q/x`
    22  bob       + Q/x (unclaimed)
    23  ann     confirmed ann#4 `add Q/y`
    23  bob       + Q/y (unclaimed)
    23  bob     goes offline
    23  bob     queued bob#1 `add P/T`
    23  bob       + P/T (unclaimed)
    24  bob     queued bob#2 `assign P/T to bob`
    24  bob       ~ P/T (unclaimed) -> P/T (assigned to bob)
    25  bob     queued bob#3 `move Q/x to P`
    25  bob       ~ Q/x (unclaimed) -> P/x (unclaimed)
    26  bob     queued bob#4 `assign Q/y to bob`
    26  bob       ~ Q/y (unclaimed) -> Q/y (assigned to bob)
    27  ann     queued ann#5 `delete P`
    27  ann       - P
    28  ann     queued ann#6 `create P`
    28  ann       + P
    29  ann     queued ann#7 `delete Q/y`
    29  ann       - Q/y (unclaimed)
    30  ann     queued ann#8 `add Q/y`
    30  ann       + Q/y (unclaimed)
    37  server  accepts ann#5
    38  server  accepts ann#6
    39  server  accepts ann#7
    40  server  accepts ann#8
    47  ann     confirmed ann#5 `delete P`
    48  ann     confirmed ann#6 `create P`
    49  ann     confirmed ann#7 `delete Q/y`
    50  ann     confirmed ann#8 `add Q/y`
    50  bob     comes online
    60  server  rejects bob#1: the project doesn't exist
    60  server  withdraws bob#2
    60  server  rejects bob#3: the project doesn't exist
    60  server  rejects bob#4: the task doesn't exist
    70  bob     REJECTED bob#1 `add P/T`: the project doesn't exist
    70  bob       withdrawn with it: bob#2 `assign P/T to bob`
    70  bob     REJECTED bob#3 `move Q/x to P`: the project doesn't exist
    70  bob     REJECTED bob#4 `assign Q/y to bob`: the task doesn't exist
    70  bob       - P
    70  bob       - P/T (assigned to bob)
    70  bob       - Q/y (assigned to bob)
    70  bob       ~ P/x (unclaimed) -> Q/x (unclaimed)
    70  bob       + P
    70  bob       + Q/y (unclaimed)
    70  bob     retries bob#1
    70  bob     kept bob#1 `add P/T`: the project doesn't exist
    70  bob       kept with it: bob#2 `assign P/T to bob`
    71  bob     retries bob#4
    71  bob     kept bob#4 `assign Q/y to bob`: the task doesn't exist
    72  bob     retries bob#1 into P
    72  bob     queued bob#5 `add P/T`, in place of bob#1
    72  bob     queued bob#6 `assign P/T to bob`, in place of bob#2
    72  bob       + P/T (assigned to bob)
    73  bob     retries bob#3 into P
    73  bob     queued bob#7 `move Q/x to P`, in place of bob#3
    73  bob       ~ Q/x (unclaimed) -> P/x (unclaimed)
    82  server  accepts bob#5
    82  server  accepts bob#6
    83  server  accepts bob#7
    92  ann       + P/T (assigned to bob)
    92  bob     confirmed bob#5 `add P/T`
    92  bob     confirmed bob#6 `assign P/T to bob`
    93  ann       ~ Q/x (unclaimed) -> P/x (unclaimed)
    93  bob     confirmed bob#7 `move Q/x to P`

Everyone sees:
  P
  P/T (assigned to bob)
  P/x (unclaimed)
  Q
  Q/y (unclaimed)
Commands: 11 accepted, 3 rejected, 1 withdrawn
Messages: 33 sent, 0 lost, 0 duplicated
Crashes: 0
