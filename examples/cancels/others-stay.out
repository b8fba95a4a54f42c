     0  bob     queued bob#1 `create P`
     0  bob       + P
     1  bob     queued bob#2 `add P/T`
     1  bob       + P/T (unclaimed)
    10  server  accepts bob#1
    11  server  accepts bob#2
    20  bob     confirmed bob#1 `create P`
    21  bob     confirmed bob#2 `add P/T`
    21  bob     goes offline
    21  bob     queued bob#3 `assign P/T to bob`
    21  bob       ~ P/T (unclaimed) -> P/T (assigned to bob)
    22  bob     queued bob#4 `finish P/T`
    22  bob       ~ P/T (assigned to bob) -> P/T (done by bob)
    23  bob     queued bob#5 `add P/U`
    23  bob       + P/U (unclaimed)
    24  bob     cancelled bob#3 `assign P/T to bob`
    24  bob       ~ P/T (done by bob) -> P/T (unclaimed)
    25  bob     comes online
    35  server  withdraws bob#3
    35  server  rejects bob#4: the task isn't assigned to anyone
    35  server  accepts bob#5
    45  bob     REJECTED bob#4 `finish P/T`: the task isn't assigned to anyone
    45  bob     confirmed bob#5 `add P/U`
    45  bob     kept bob#3 `assign P/T to bob`: it was cancelled
    45  bob     kept bob#4 `finish P/T`: the task isn't assigned to anyone

Everyone sees:
  P
  P/T (unclaimed)
  P/U (unclaimed)
Commands: 3 accepted, 1 rejected, 1 withdrawn
Messages: 6 sent, 0 lost, 0 duplicated
Crashes: 0
