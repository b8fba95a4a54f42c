     0  bob     goes offline
     0  bob     queued bob#1 `create A`
     0  bob       + A
     1  bob     crashes
     1  bob     comes online
     1  bob     restarts
     1  bob     queued bob#2 `add A/x`
     1  bob       + A/x (unclaimed)
     2  bob     queued bob#3 `create B`
     2  bob       + B
     3  bob     refused `cancel 2`: that command has already been sent
     4  bob     cancelled bob#1 `create A`
     4  bob       cancelled with it: bob#2 `add A/x`
     4  bob       - A
     4  bob       - A/x (unclaimed)
   110  server  withdraws bob#1
   110  server  withdraws bob#2
   110  server  accepts bob#3
   120  ann       + B
   120  bob     confirmed bob#3 `create B`
   120  bob     kept bob#1 `create A`: it was cancelled
   120  bob       kept with it: bob#2 `add A/x`

Everyone sees:
  B
Commands: 1 accepted, 0 rejected, 2 withdrawn
Messages: 6 sent, 0 lost, 0 duplicated
Crashes: 1
