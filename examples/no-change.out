     0  ann     queued ann#1 `create P`
     0  ann       + P
     1  ann     goes offline
     1  bob     queued bob#1 `create P`
     1  bob       + P
     2  server  crashes
     7  server  restarts
    10  server  accepts ann#1
    11  server  rejects bob#1: there's already a project called P
    20  bob       - P
    20  bob       + P
    21  bob     REJECTED bob#1 `create P`: there's already a project called P
    21  ann     comes online
    41  ann     confirmed ann#1 `create P`

Everyone sees:
  P
Commands: 1 accepted, 1 rejected, 0 withdrawn
Messages: 8 sent, 0 lost, 0 duplicated
Crashes: 1
