     0  bob     queued bob#1 `create Lanuch`
     0  bob       + Lanuch
     1  bob     refused `cancel 1`: that command has already been sent
    10  server  accepts bob#1
    20  bob     confirmed bob#1 `create Lanuch`
    20  bob     refused `cancel 1`: that command can't be cancelled
    21  server  crashes
    21  bob     queued bob#2 `create P`
    21  bob       + P
    22  bob     goes offline
    22  bob     queued bob#3 `create Q`
    22  bob       + Q
    23  bob     crashes
    23  bob     refused `cancel 2`: the app isn't running
    24  bob     restarts
    24  bob     refused `cancel 2`: that command has already been sent
    25  bob     cancelled bob#3 `create Q`
    25  bob       - Q
    26  bob     refused `cancel 3`: that command can't be cancelled
    27  bob     refused `cancel 4`: that command can't be cancelled
    28  server  restarts
    28  bob     comes online
    31  server  accepts bob#2
    38  server  withdraws bob#3
    41  bob     confirmed bob#2 `create P`

Everyone sees:
  Lanuch
  P
Commands: 2 accepted, 0 rejected, 1 withdrawn
Messages: 6 sent, 0 lost, 0 duplicated
Crashes: 2
