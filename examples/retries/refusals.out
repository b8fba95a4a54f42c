     0  ann     queued ann#1 `create P`
     0  ann       + P
     1  ann     queued ann#2 `add P/T`
     1  ann       + P/T (unclaimed)
    10  server  accepts ann#1
    11  server  accepts ann#2
    20  ann     confirmed ann#1 `create P`
    20  bob       + P
    21  ann     confirmed ann#2 `add P/T`
    21  bob       + P/T (unclaimed)
    21  bob     goes offline
    21  ann     queued ann#3 `assign P/T to ann`
    21  ann       ~ P/T (unclaimed) -> P/T (assigned to ann)
    22  ann     queued ann#4 `create Q`
    22  ann       + Q
    23  bob     queued bob#1 `assign P/T to bob`
    23  bob       ~ P/T (unclaimed) -> P/T (assigned to bob)
    24  bob     queued bob#2 `create Q`
    24  bob       + Q
    25  bob     queued bob#3 `add Q/U`
    25  bob       + Q/U (unclaimed)
    31  server  accepts ann#3
    32  server  accepts ann#4
    41  ann     confirmed ann#3 `assign P/T to ann`
    42  ann     confirmed ann#4 `create Q`
    42  bob     comes online
    52  server  rejects bob#1: the task is assigned to ann
    52  server  rejects bob#2: there's already a project called Q
    52  server  withdraws bob#3
    62  bob     REJECTED bob#1 `assign P/T to bob`: the task is assigned to ann
    62  bob     REJECTED bob#2 `create Q`: there's already a project called Q
    62  bob       withdrawn with it: bob#3 `add Q/U`
    62  bob       - Q
    62  bob       - Q/U (unclaimed)
    62  bob       ~ P/T (assigned to bob) -> P/T (assigned to ann)
    62  bob       + Q
    62  bob     kept bob#1 `assign P/T to bob`: the task is assigned to ann
    62  bob     kept bob#2 `create Q`: there's already a project called Q
    62  bob       kept with it: bob#3 `add Q/U`
    63  bob     refused `retry 3`: nothing is kept under that number
    64  bob     refused `retry 1 as U`: that command can't be retried that way
    65  bob     refused `retry 1 into Nowhere`: that command can't be retried that way
    66  bob     refused `retry 2 into Nowhere`: the project doesn't exist
    67  ann     refused `discard 2`: nothing is kept under that number
    68  bob     discarded bob#2 `create Q`
    68  bob       discarded with it: bob#3 `add Q/U`
    69  bob     refused `retry 2 as R`: nothing is kept under that number
    70  ann     queued ann#5 `release P/T`
    70  ann       ~ P/T (assigned to ann) -> P/T (unclaimed)
    71  ann     queued ann#6 `move P/T to Q`
    71  ann       ~ P/T (unclaimed) -> Q/T (unclaimed)
    80  server  accepts ann#5
    81  server  accepts ann#6
    90  ann     confirmed ann#5 `release P/T`
    90  bob       ~ P/T (assigned to ann) -> P/T (unclaimed)
    91  ann     confirmed ann#6 `move P/T to Q`
    91  bob       ~ P/T (unclaimed) -> Q/T (unclaimed)
    91  bob     retries bob#1
    91  bob     queued bob#4 `assign Q/T to bob`, in place of bob#1
    91  bob       ~ Q/T (unclaimed) -> Q/T (assigned to bob)
   101  server  accepts bob#4
   111  ann       ~ Q/T (unclaimed) -> Q/T (assigned to bob)
   111  bob     confirmed bob#4 `assign Q/T to bob`

Everyone sees:
  P
  Q
  Q/T (assigned to bob)
Commands: 7 accepted, 2 rejected, 1 withdrawn
Messages: 28 sent, 0 lost, 0 duplicated
Crashes: 0
