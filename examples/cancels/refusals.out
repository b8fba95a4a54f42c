     0  bob     goes offline
     0  ann     queued ann#1 `create P`
     0  ann       + P
     1  bob     queued bob#1 `create P`
     1  bob       + P
     2  bob     queued bob#2 `add P/T`
     2  bob       + P/T (unclaimed)
     3  bob     queued bob#3 `create Q`
     3  bob       + Q
     4  bob     comes online
    10  server  accepts ann#1
    14  server  rejects bob#1: there's already a project called P
    14  server  withdraws bob#2
    14  server  accepts bob#3
    20  ann     confirmed ann#1 `create P`
    20  bob       - P
    20  bob       - P/T (unclaimed)
    20  bob       + P
    24  ann       + Q
    24  bob     REJECTED bob#1 `create P`: there's already a project called P
    24  bob       withdrawn with it: bob#2 `add P/T`
    24  bob     confirmed bob#3 `create Q`
    24  bob     goes offline
    24  bob     refused `cancel 1`: that command can't be cancelled
    25  bob     refused `cancel 2`: that command can't be cancelled
    26  bob     refused `cancel 3`: that command can't be cancelled
    27  bob     refused `cancel 4`: that command can't be cancelled
    28  bob     queued bob#4 `add Q/T`
    28  bob       + Q/T (unclaimed)
    29  bob     queued bob#5 `assign Q/T to ann`
    29  bob       ~ Q/T (unclaimed) -> Q/T (assigned to ann)
    30  bob     cancelled bob#4 `add Q/T`
    30  bob       cancelled with it: bob#5 `assign Q/T to ann`
    30  bob       - Q/T (assigned to ann)
    31  bob     refused `cancel 4`: that command can't be cancelled
    32  bob     refused `cancel 5`: that command can't be cancelled
    33  bob     kept bob#1 `create P`: there's already a project called P
    33  bob       kept with it: bob#2 `add P/T`
    33  bob     kept bob#4 `add Q/T`: it was cancelled
    33  bob       kept with it: bob#5 `assign Q/T to ann`
    34  bob     comes online
    44  server  withdraws bob#4
    44  server  withdraws bob#5

Everyone sees:
  P
  Q
Commands: 2 accepted, 1 rejected, 3 withdrawn
Messages: 9 sent, 0 lost, 0 duplicated
Crashes: 0
