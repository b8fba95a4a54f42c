     0  bob     queued bob#1 `create P`
     0  bob       + P
     1  bob     queued bob#2 `add P/T`
     1  bob       + P/T (unclaimed)
     2  bob     queued bob#3 `create Old`
     2  bob       + Old
    10  server  accepts bob#1
    11  server  accepts bob#2
    12  server  accepts bob#3
    20  bob     confirmed bob#1 `create P`
    21  bob     confirmed bob#2 `add P/T`
    22  bob     confirmed bob#3 `create Old`
    22  bob     goes offline
    22  bob     queued bob#4 `move P/T to Old`
    22  bob       ~ P/T (unclaimed) -> Old/T (unclaimed)
    23  bob     queued bob#5 `delete Old/T`
    23  bob       - Old/T (unclaimed)
    24  bob     cancelled bob#4 `move P/T to Old`
    24  bob       + P/T (unclaimed)
    25  bob     comes online
    35  server  withdraws bob#4
    35  server  rejects bob#5: the task is now in P
    45  bob     REJECTED bob#5 `delete Old/T`: the task is now in P

Everyone sees:
  Old
  P
  P/T (unclaimed)
Commands: 3 accepted, 1 rejected, 1 withdrawn
Messages: 8 sent, 0 lost, 0 duplicated
Crashes: 0
