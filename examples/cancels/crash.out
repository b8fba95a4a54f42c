     0  bob     goes offline
     0  bob     queued bob#1 `create A`
     0  bob       + A
     1  bob     queued bob#2 `create B`
     1  bob       + B
     2  bob     crashes
     2  bob     refused `cancel 1`: the app isn't running
     3  bob     restarts
     3  bob     cancelled bob#1 `create A`
     3  bob       - A
     4  bob     crashes
     4  bob     restarts
     4  bob     kept bob#1 `create A`: it was cancelled
     5  bob     comes online
    15  server  withdraws bob#1
    15  server  accepts bob#2
    25  ann       + B
    25  bob     confirmed bob#2 `create B`

Everyone sees:
  B
Commands: 1 accepted, 0 rejected, 1 withdrawn
Messages: 3 sent, 0 lost, 0 duplicated
Crashes: 2
