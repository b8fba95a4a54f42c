     0  bob     goes offline
     0  ann     queued ann#1 `create P`
     0  ann       + P
     1  bob     queued bob#1 `create P`
     1  bob       + P
     2  bob     queued bob#2 `add P/T`
     2  bob       + P/T (unclaimed)
     3  bob     queued bob#3 `delete P/T`
     3  bob       - P/T (unclaimed)
     4  bob     queued bob#4 `delete P`
     4  bob       - P
     5  bob     comes online
    10  server  accepts ann#1
    15  server  rejects bob#1: there's already a project called P
    15  server  withdraws bob#2
    15  server  withdraws bob#3
    15  server  withdraws bob#4
    20  ann     confirmed ann#1 `create P`
    20  bob       + P
    25  bob     REJECTED bob#1 `create P`: there's already a project called P
    25  bob       withdrawn with it: bob#2 `add P/T`
    25  bob       withdrawn with it: bob#3 `delete P/T`
    25  bob       withdrawn with it: bob#4 `delete P`
    25  bob     retries bob#1 into P
    25  bob     queued bob#5 `add P/T`, in place of bob#2
    25  bob     queued bob#6 `delete P/T`, in place of bob#3
    25  bob     kept bob#4 `delete P`: the project doesn't exist
    35  server  accepts bob#5
    35  server  accepts bob#6
    45  bob     confirmed bob#5 `add P/T`
    45  bob     confirmed bob#6 `delete P/T`
    45  bob     retries bob#4
    45  bob     kept bob#4 `delete P`: the project doesn't exist
    46  bob     discarded bob#4 `delete P`

Everyone sees:
  P
Commands: 3 accepted, 1 rejected, 3 withdrawn
Messages: 9 sent, 0 lost, 0 duplicated
Crashes: 0
