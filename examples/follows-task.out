     0  ann     queued ann#1 `create P`
     0  ann       + P
     1  ann     queued ann#2 `create Q`
     1  ann       + Q
     2  ann     queued ann#3 `add P/T`
     2  ann       + P/T (unclaimed)
    10  server  accepts ann#1
    11  server  accepts ann#2
    12  server  accepts ann#3
    20  ann     confirmed ann#1 `create P`
    20  bob       + P
    21  ann     confirmed ann#2 `create Q`
    21  bob       + Q
    22  ann     confirmed ann#3 `add P/T`
    22  bob       + P/T (unclaimed)
    22  bob     goes offline
    22  bob     queued bob#1 `assign P/T to bob`
    22  bob       ~ P/T (unclaimed) -> P/T (assigned to bob)
    23  ann     queued ann#4 `assign P/T to ann`
    23  ann       ~ P/T (unclaimed) -> P/T (assigned to ann)
    24  ann     queued ann#5 `move P/T to Q`
    24  ann       ~ P/T (assigned to ann) -> Q/T (assigned to ann)
    33  server  accepts ann#4
    34  server  accepts ann#5
    35  bob     crashes
    35  bob     comes online
    35  bob     restarts
    35  ann     queued ann#6 `release Q/T`
    35  ann       ~ Q/T (assigned to ann) -> Q/T (unclaimed)
    43  ann     confirmed ann#4 `assign P/T to ann`
    43  bob       ~ P/T (assigned to bob) -> P/T (assigned to ann)
    44  ann     confirmed ann#5 `move P/T to Q`
    44  bob       ~ P/T (assigned to ann) -> Q/T (assigned to ann)
    45  server  accepts ann#6
    55  ann     confirmed ann#6 `release Q/T`
    55  bob       ~ Q/T (assigned to ann) -> Q/T (assigned to bob)
   110  server  accepts bob#1
   120  ann       ~ Q/T (unclaimed) -> Q/T (assigned to bob)
   120  bob     confirmed bob#1 `assign P/T to bob`

Everyone sees:
  P
  Q
  Q/T (assigned to bob)
Commands: 7 accepted, 0 rejected, 0 withdrawn
Messages: 22 sent, 0 lost, 0 duplicated
Crashes: 1
