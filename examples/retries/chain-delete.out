     0  bob     goes offline
     0  ann     queued ann#1 `create P`
     0  ann       + P
     1  ann     queued ann#2 `create Q`
     1  ann       + Q
    10  server  accepts ann#1
    11  server  accepts ann#2
    20  ann     confirmed ann#1 `create P`
    21  ann     confirmed ann#2 `create Q`
    21  bob     queued bob#1 `create P`
    21  bob       + P
    22  bob     queued bob#2 `delete P`
    22  bob       - P
    23  bob     cancelled bob#2 `delete P`
    23  bob       + P
    24  bob     cancelled bob#1 `create P`
    24  bob       - P
    25  bob     retries bob#1 as Q
    25  bob     queued bob#3 `create Q`, in place of bob#1
    25  bob       + Q
    26  bob     queued bob#4 `create R`
    26  bob       + R
    27  bob     queued bob#5 `delete R`
    27  bob       - R
    28  bob     cancelled bob#4 `create R`
    28  bob       cancelled with it: bob#5 `delete R`
    29  bob     retries bob#4 as S
    29  bob     queued bob#6 `create S`, in place of bob#4
    29  bob     queued bob#7 `delete S`, in place of bob#5
    30  bob     comes online
    40  server  withdraws bob#1
    40  server  withdraws bob#2
    40  server  rejects bob#3: there's already a project called Q
    40  server  withdraws bob#4
    40  server  withdraws bob#5
    40  server  accepts bob#6
    40  server  accepts bob#7
    50  bob     REJECTED bob#3 `create Q`: there's already a project called Q
    50  bob     confirmed bob#6 `create S`
    50  bob     confirmed bob#7 `delete S`
    50  bob       - Q
    50  bob       + P
    50  bob       + Q
    50  bob     retries bob#3 into Q
    51  bob     retries bob#2
    51  bob     kept bob#2 `delete P`: the project doesn't exist

Everyone sees:
  P
  Q
Commands: 4 accepted, 1 rejected, 4 withdrawn
Messages: 9 sent, 0 lost, 0 duplicated
Crashes: 0
