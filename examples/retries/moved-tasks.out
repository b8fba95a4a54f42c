     0  ann     queued ann#1 `create P`
     0  ann       + P
     1  ann     queued ann#2 `add P/T`
     1  ann       + P/T (unclaimed)
     2  ann     queued ann#3 `add P/U`
     2  ann       + P/U (unclaimed)
    10  server  accepts ann#1
    11  server  accepts ann#2
    12  server  accepts ann#3
    20  ann     confirmed ann#1 `create P`
    20  bob       + P
    21  ann     confirmed ann#2 `add P/T`
    21  bob       + P/T (unclaimed)
    22  ann     confirmed ann#3 `add P/U`
    22  bob       + P/U (unclaimed)
    22  bob     goes offline
    22  ann     queued ann#4 `create Q`
    22  ann       + Q
    23  ann     queued ann#5 `add Q/U`
    23  ann       + Q/U (unclaimed)
    24  bob     queued bob#1 `create Q`
    24  bob       + Q
    25  bob     queued bob#2 `move P/T to Q`
    25  bob       ~ P/T (unclaimed) -> Q/T (unclaimed)
    26  bob     queued bob#3 `delete Q/T`
    26  bob       - Q/T (unclaimed)
    27  bob     queued bob#4 `move P/U to Q`
    27  bob       ~ P/U (unclaimed) -> Q/U (unclaimed)
    28  bob     queued bob#5 `assign Q/U to bob`
    28  bob       ~ Q/U (unclaimed) -> Q/U (assigned to bob)
    29  bob     comes online
    32  server  accepts ann#4
    33  server  accepts ann#5
    39  server  rejects bob#1: there's already a project called Q
    39  server  withdraws bob#2
    39  server  withdraws bob#3
    39  server  withdraws bob#4
    39  server  withdraws bob#5
    42  ann     confirmed ann#4 `create Q`
    42  bob       - Q
    42  bob       ~ Q/U (assigned to bob) -> P/U (assigned to bob)
    42  bob       + P/T (unclaimed)
    42  bob       + Q
    43  ann     confirmed ann#5 `add Q/U`
    43  bob       + Q/U (unclaimed)
    49  bob     REJECTED bob#1 `create Q`: there's already a project called Q
    49  bob       withdrawn with it: bob#2 `move P/T to Q`
    49  bob       withdrawn with it: bob#3 `delete Q/T`
    49  bob       withdrawn with it: bob#4 `move P/U to Q`
    49  bob       withdrawn with it: bob#5 `assign Q/U to bob`
    49  bob       ~ P/U (assigned to bob) -> P/U (unclaimed)
    49  bob     retries bob#1 as P
    49  bob     kept bob#1 `create Q`: there's already a project called P
    49  bob       kept with it: bob#2 `move P/T to Q`
    49  bob       kept with it: bob#3 `delete Q/T`
    49  bob       kept with it: bob#4 `move P/U to Q`
    49  bob       kept with it: bob#5 `assign Q/U to bob`
    50  bob     kept bob#1 `create Q`: there's already a project called P
    50  bob       kept with it: bob#2 `move P/T to Q`
    50  bob       kept with it: bob#3 `delete Q/T`
    50  bob       kept with it: bob#4 `move P/U to Q`
    50  bob       kept with it: bob#5 `assign Q/U to bob`
    51  bob     retries bob#1 into Q
    51  bob     queued bob#6 `move P/T to Q`, in place of bob#2
    51  bob     queued bob#7 `delete Q/T`, in place of bob#3
    51  bob     kept bob#4 `move P/U to Q`: the project already has a task called U
    51  bob     queued bob#8 `assign P/U to bob`, in place of bob#5
    51  bob       - P/T (unclaimed)
    51  bob       ~ P/U (unclaimed) -> P/U (assigned to bob)
    61  server  accepts bob#6
    61  server  accepts bob#7
    61  server  accepts bob#8
    71  ann       - P/T (unclaimed)
    71  ann       ~ P/U (unclaimed) -> P/U (assigned to bob)
    71  bob     confirmed bob#6 `move P/T to Q`
    71  bob     confirmed bob#7 `delete Q/T`
    71  bob     confirmed bob#8 `assign P/U to bob`

Everyone sees:
  P
  P/U (assigned to bob)
  Q
  Q/U (unclaimed)
Commands: 8 accepted, 1 rejected, 4 withdrawn
Messages: 21 sent, 0 lost, 0 duplicated
Crashes: 0
