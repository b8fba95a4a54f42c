     0  ann     queued ann#1 `create P`
     0  ann       + P
     1  bob     queued bob#1 `create P`
     1  bob       + P
     2  bob     queued bob#2 `add P/T`
     2  bob       + P/T (unclaimed)
     3  ann     queued ann#2 `add P/T`
     3  ann       + P/T (unclaimed)
    22  server  crashes
   400  server  restarts
   416  server  accepts bob#1
   416  server  accepts bob#2
   420  server  rejects ann#1: there's already a project called P
   420  server  withdraws ann#2
   463  ann     REJECTED ann#1 `create P`: there's already a project called P
   463  ann       withdrawn with it: ann#2 `add P/T`
   463  ann       - P
   463  ann       - P/T (unclaimed)
   463  ann       + P
   463  ann       + P/T (unclaimed)
   507  bob     crashes
   800  bob     restarts
   874  bob     confirmed bob#1 `create P`
   874  bob     confirmed bob#2 `add P/T`
   874  bob     nothing is kept
   875  ann     kept ann#1 `create P`: there's already a project called P
   875  ann       kept with it: ann#2 `add P/T`

Everyone sees:
  P
  P/T (unclaimed)
Commands: 2 accepted, 1 rejected, 1 withdrawn
Messages: 18 sent, 3 lost, 3 duplicated
Crashes: 2
