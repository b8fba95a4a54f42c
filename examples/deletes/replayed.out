     0  ann     queued ann#1 `create P`
     0  ann       + P
     1  ann     queued ann#2 `add P/T`
     1  ann       + P/T (unclaimed)
    10  server  accepts ann#1
    11  server  accepts ann#2
    20  ann     confirmed ann#1 `create P`
    20  bob       + P
    21  ann     confirmed ann#2 `add P/T`
    21  bob       + P/T (unclaimed)
    21  server  crashes
    21  ann     queued ann#3 `delete P/T`
    21  ann       - P/T (unclaimed)
    37  server  restarts
    37  bob     queued bob#1 `assign P/T to bob`
    37  bob       ~ P/T (unclaimed) -> P/T (assigned to bob)
    38  bob     queued bob#2 `finish P/T`
    38  bob       ~ P/T (assigned to bob) -> P/T (done by bob)
    47  server  accepts bob#1
    48  server  accepts bob#2
    57  ann       + P/T (assigned to bob)
    57  bob     confirmed bob#1 `assign P/T to bob`
    58  ann       ~ P/T (assigned to bob) -> P/T (done by bob)
    58  bob     confirmed bob#2 `finish P/T`
    69  ann     crashes
    69  ann     restarts
   110  server  rejects ann#3: the task was finished by bob
   120  ann     REJECTED ann#3 `delete P/T`: the task was finished by bob

Everyone sees:
  P
  P/T (done by bob)
Commands: 4 accepted, 1 rejected, 0 withdrawn
Messages: 18 sent, 0 lost, 0 duplicated
Crashes: 2
