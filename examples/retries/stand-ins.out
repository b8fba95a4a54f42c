     0  bob     goes offline
     0  ann     queued ann#1 `create A`
     0  ann       + A
     1  ann     queued ann#2 `create B`
     1  ann       + B
    10  server  accepts ann#1
    11  server  accepts ann#2
    20  ann     confirmed ann#1 `create A`
    21  ann     confirmed ann#2 `create B`
    21  bob     queued bob#1 `create A`
    21  bob       + A
    22  bob     queued bob#2 `create B`
    22  bob       + B
    23  bob     queued bob#3 `add A/x`
    23  bob       + A/x (unclaimed)
    24  bob     queued bob#4 `move A/x to B`
    24  bob       ~ A/x (unclaimed) -> B/x (unclaimed)
    25  bob     comes online
    35  server  rejects bob#1: there's already a project called A
    35  server  rejects bob#2: there's already a project called B
    35  server  withdraws bob#3
    35  server  withdraws bob#4
    45  bob     REJECTED bob#1 `create A`: there's already a project called A
    45  bob       withdrawn with it: bob#3 `add A/x`
    45  bob       withdrawn with it: bob#4 `move A/x to B`
    45  bob     REJECTED bob#2 `create B`: there's already a project called B
    45  bob       - A
    45  bob       - B
    45  bob       - B/x (unclaimed)
    45  bob       + A
    45  bob       + B
    45  bob     retries bob#1 as A2
    45  bob     queued bob#5 `create A2`, in place of bob#1
    45  bob     queued bob#6 `add A2/x`, in place of bob#3
    45  bob     kept bob#4 `move A/x to B`: the project doesn't exist
    45  bob       + A2
    45  bob       + A2/x (unclaimed)
    55  server  accepts bob#5
    55  server  accepts bob#6
    65  ann       + A2
    65  ann       + A2/x (unclaimed)
    65  bob     confirmed bob#5 `create A2`
    65  bob     confirmed bob#6 `add A2/x`
    65  bob     goes offline
    65  ann     queued ann#3 `create B2`
    65  ann       + B2
    75  server  accepts ann#3
    85  ann     confirmed ann#3 `create B2`
    85  bob     retries bob#2 as B2
    85  bob     queued bob#7 `create B2`, in place of bob#2
    85  bob       + B2
    86  bob     comes online
    96  server  rejects bob#7: there's already a project called B2
   106  bob     REJECTED bob#7 `create B2`: there's already a project called B2
   106  bob       - B2
   106  bob       + B2
   106  bob     kept bob#4 `move A/x to B`: the project doesn't exist
   106  bob     kept bob#7 `create B2`: there's already a project called B2
   107  bob     retries bob#7 as B3
   107  bob     queued bob#8 `create B3`, in place of bob#7
   107  bob       + B3
   108  bob     retries bob#4
   108  bob     queued bob#9 `move A2/x to B3`, in place of bob#4
   108  bob       ~ A2/x (unclaimed) -> B3/x (unclaimed)
   117  server  accepts bob#8
   118  server  accepts bob#9
   127  ann       + B3
   127  bob     confirmed bob#8 `create B3`
   128  ann       ~ A2/x (unclaimed) -> B3/x (unclaimed)
   128  bob     confirmed bob#9 `move A2/x to B3`

Everyone sees:
  A
  A2
  B
  B2
  B3
  B3/x (unclaimed)
Commands: 7 accepted, 3 rejected, 2 withdrawn
Messages: 28 sent, 0 lost, 0 duplicated
Crashes: 0
