     0  ann     queued ann#1 `create P`
     0  ann       + P
     1  ann     queued ann#2 `add P/T`
     1  ann       + P/T (unclaimed)
    10  server  accepts ann#1
    11  server  accepts ann#2
    20  ann     confirmed ann#1 `create P`
    20  bob       + P
    21  ann     confirmed ann#2 `add P/T`
    21  bob       + P/T (unclaimed)
    21  ann     goes offline
    21  ann     queued ann#3 `delete P/T`
    21  ann       - P/T (unclaimed)
    22  bob     queued bob#1 `assign P/T to bob`
    22  bob       ~ P/T (unclaimed) -> P/T (assigned to bob)
    23  bob     queued bob#2 `finish P/T`
    23  bob       ~ P/T (assigned to bob) -> P/T (done by bob)
    32  server  accepts bob#1
    33  server  accepts bob#2
    42  bob     confirmed bob#1 `assign P/T to bob`
    43  bob     confirmed bob#2 `finish P/T`
    43  ann     comes online
    53  server  rejects ann#3: the task was finished by bob
    63  ann     REJECTED ann#3 `delete P/T`: the task was finished by bob
    63  ann       + P/T (done by bob)

Everyone sees:
  P
  P/T (done by bob)
Commands: 4 accepted, 1 rejected, 0 withdrawn
Messages: 15 sent, 0 lost, 0 duplicated
Crashes: 0
