     0  ann     queued ann#1 `create P`
     0  ann       + P
     1  ann     queued ann#2 `add P/T`
     1  ann       + P/T (unclaimed)
    10  server  accepts ann#1
    11  server  accepts ann#2
    20  ann     confirmed ann#1 `create P`
    20  bob       + P
    21  ann     confirmed ann#2 `add P/T`
    21  bob       + P/T (unclaimed)
    21  ann     goes offline
    21  ann     queued ann#3 `delete P/T`
    21  ann       - P/T (unclaimed)
    22  ann     queued ann#4 `add P/T`
    22  ann       + P/T (unclaimed)
    23  ann     queued ann#5 `assign P/T to ann`
    23  ann       ~ P/T (unclaimed) -> P/T (assigned to ann)
    24  ann     queued ann#6 `add P/U`
    24  ann       + P/U (unclaimed)
    25  bob     queued bob#1 `assign P/T to bob`
    25  bob       ~ P/T (unclaimed) -> P/T (assigned to bob)
    26  bob     queued bob#2 `finish P/T`
    26  bob       ~ P/T (assigned to bob) -> P/T (done by bob)
    35  server  accepts bob#1
    36  server  accepts bob#2
    45  bob     confirmed bob#1 `assign P/T to bob`
    46  bob     confirmed bob#2 `finish P/T`
    46  ann     comes online
    56  server  rejects ann#3: the task was finished by bob
    56  server  rejects ann#4: the project already has a task called T
    56  server  withdraws ann#5
    56  server  accepts ann#6
    66  ann     REJECTED ann#3 `delete P/T`: the task was finished by bob
    66  ann     REJECTED ann#4 `add P/T`: the project already has a task called T
    66  ann       withdrawn with it: ann#5 `assign P/T to ann`
    66  ann     confirmed ann#6 `add P/U`
    66  ann       - P/T (assigned to ann)
    66  ann       + P/T (done by bob)
    66  bob       + P/U (unclaimed)

Everyone sees:
  P
  P/T (done by bob)
  P/U (unclaimed)
Commands: 5 accepted, 2 rejected, 1 withdrawn
Messages: 15 sent, 0 lost, 0 duplicated
Crashes: 0
