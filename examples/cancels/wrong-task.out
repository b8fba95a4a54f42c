     0  ann     queued ann#1 `create P`
     0  ann       + P
     1  ann     queued ann#2 `add P/T`
     1  ann       + P/T (unclaimed)
     2  ann     queued ann#3 `assign P/T to bob`
     2  ann       ~ P/T (unclaimed) -> P/T (assigned to bob)
    10  server  accepts ann#1
    11  server  accepts ann#2
    12  server  accepts ann#3
    20  ann     confirmed ann#1 `create P`
    20  bob       + P
    21  ann     confirmed ann#2 `add P/T`
    21  bob       + P/T (unclaimed)
    22  ann     confirmed ann#3 `assign P/T to bob`
    22  bob       ~ P/T (unclaimed) -> P/T (assigned to bob)
    22  bob     goes offline
    22  bob     queued bob#1 `delete P/T`
    22  bob       - P/T (assigned to bob)
   273  bob     cancelled bob#1 `delete P/T`
   273  bob       + P/T (assigned to bob)
   274  bob     queued bob#2 `finish P/T`
   274  bob       ~ P/T (assigned to bob) -> P/T (done by bob)
   275  bob     discarded bob#1 `delete P/T`
   276  bob     comes online
   286  server  withdraws bob#1
   286  server  accepts bob#2
   296  ann       ~ P/T (assigned to bob) -> P/T (done by bob)
   296  bob     confirmed bob#2 `finish P/T`
   296  bob     nothing is kept

Everyone sees:
  P
  P/T (done by bob)
Commands: 4 accepted, 0 rejected, 1 withdrawn
Messages: 14 sent, 0 lost, 0 duplicated
Crashes: 0
