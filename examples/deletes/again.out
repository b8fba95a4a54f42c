     0  ann     queued ann#1 `create P`
     0  ann       + P
     1  ann     queued ann#2 `add P/T`
     1  ann       + P/T (unclaimed)
    10  server  accepts ann#1
    11  server  accepts ann#2
    20  ann     confirmed ann#1 `create P`
    20  bob       + P
    21  ann     confirmed ann#2 `add P/T`
    21  bob       + P/T (unclaimed)
    21  ann     goes offline
    21  ann     queued ann#3 `assign P/T to ann`
    21  ann       ~ P/T (unclaimed) -> P/T (assigned to ann)
    22  ann     queued ann#4 `finish P/T`
    22  ann       ~ P/T (assigned to ann) -> P/T (done by ann)
    23  ann     queued ann#5 `delete P/T`
    23  ann       - P/T (done by ann)
    24  bob     queued bob#1 `assign P/T to bob`
    24  bob       ~ P/T (unclaimed) -> P/T (assigned to bob)
    25  bob     queued bob#2 `finish P/T`
    25  bob       ~ P/T (assigned to bob) -> P/T (done by bob)
    34  server  accepts bob#1
    35  server  accepts bob#2
    44  bob     confirmed bob#1 `assign P/T to bob`
    45  bob     confirmed bob#2 `finish P/T`
    45  ann     comes online
    55  server  rejects ann#3: the task was finished by bob
    55  server  rejects ann#4: the task was finished by bob
    55  server  rejects ann#5: the task was finished by bob
    65  ann     REJECTED ann#3 `assign P/T to ann`: the task was finished by bob
    65  ann     REJECTED ann#4 `finish P/T`: the task was finished by bob
    65  ann     REJECTED ann#5 `delete P/T`: the task was finished by bob
    65  ann       + P/T (done by bob)
    65  ann     queued ann#6 `delete P/T`
    65  ann       - P/T (done by bob)
    75  server  accepts ann#6
    85  ann     confirmed ann#6 `delete P/T`
    85  bob       - P/T (done by bob)

Everyone sees:
  P
Commands: 5 accepted, 3 rejected, 0 withdrawn
Messages: 18 sent, 0 lost, 0 duplicated
Crashes: 0
