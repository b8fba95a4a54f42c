     0  ann     queued ann#1 `create P`
     0  ann       + P
     1  ann     queued ann#2 `add P/T`
     1  ann       + P/T (unclaimed)
     2  ann     queued ann#3 `create Q`
     2  ann       + Q
    10  server  accepts ann#1
    11  server  accepts ann#2
    12  server  accepts ann#3
    20  ann     confirmed ann#1 `create P`
    20  bob       + P
    21  ann     confirmed ann#2 `add P/T`
    21  bob       + P/T (unclaimed)
    22  ann     confirmed ann#3 `create Q`
    22  bob       + Q
    22  bob     queued bob#1 `move P/T to Q`
    22  bob       ~ P/T (unclaimed) -> Q/T (unclaimed)
    32  server  accepts bob#1
    37  ann     queued ann#4 `delete P/T`
    37  ann       - P/T (unclaimed)
    42  ann       + Q/T (unclaimed)
    42  bob     confirmed bob#1 `move P/T to Q`
    47  server  rejects ann#4: the task is now in Q
    57  ann     REJECTED ann#4 `delete P/T`: the task is now in Q
    57  ann     queued ann#5 `delete Q/T`
    57  ann       - Q/T (unclaimed)
    67  server  accepts ann#5
    77  ann     confirmed ann#5 `delete Q/T`
    77  bob       - Q/T (unclaimed)

Everyone sees:
  P
  Q
Commands: 5 accepted, 1 rejected, 0 withdrawn
Messages: 18 sent, 0 lost, 0 duplicated
Crashes: 0
