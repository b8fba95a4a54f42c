     0  bob     goes offline
     0  ann     queued ann#1 `create Launch`
     0  ann       + Launch
    10  server  accepts ann#1
    20  ann     confirmed ann#1 `create Launch`
    20  bob     queued bob#1 `create Launch`
    20  bob       + Launch
    21  bob     queued bob#2 `add Launch/Docs`
    21  bob       + Launch/Docs (unclaimed)
    22  bob     queued bob#3 `assign Launch/Docs to bob`
    22  bob       ~ Launch/Docs (unclaimed) -> Launch/Docs (assigned to bob)
    23  bob     nothing is kept
    24  bob     comes online
    34  server  rejects bob#1: there's already a project called Launch
    34  server  withdraws bob#2
    34  server  withdraws bob#3
    44  bob     REJECTED bob#1 `create Launch`: there's already a project called Launch
    44  bob       withdrawn with it: bob#2 `add Launch/Docs`
    44  bob       withdrawn with it: bob#3 `assign Launch/Docs to bob`
    44  bob       - Launch
    44  bob       - Launch/Docs (assigned to bob)
    44  bob       + Launch
    44  bob     crashes
    44  bob     refused `retry 1`: the app isn't running
    45  bob     restarts
    45  bob     goes offline
    45  bob     kept bob#1 `create Launch`: there's already a project called Launch
    45  bob       kept with it: bob#2 `add Launch/Docs`
    45  bob       kept with it: bob#3 `assign Launch/Docs to bob`
    46  bob     retries bob#1
    46  bob     kept bob#1 `create Launch`: there's already a project called Launch
    46  bob       kept with it: bob#2 `add Launch/Docs`
    46  bob       kept with it: bob#3 `assign Launch/Docs to bob`
    47  bob     retries bob#1 as Relaunch
    47  bob     queued bob#4 `create Relaunch`, in place of bob#1
    47  bob     queued bob#5 `add Relaunch/Docs`, in place of bob#2
    47  bob     queued bob#6 `assign Relaunch/Docs to bob`, in place of bob#3
    47  bob       + Relaunch
    47  bob       + Relaunch/Docs (assigned to bob)
    48  bob     refused `retry 1 as Again`: nothing is kept under that number
    49  bob     nothing is kept
    50  bob     comes online
    60  server  accepts bob#4
    60  server  accepts bob#5
    60  server  accepts bob#6
    70  ann       + Relaunch
    70  ann       + Relaunch/Docs (assigned to bob)
    70  bob     confirmed bob#4 `create Relaunch`
    70  bob     confirmed bob#5 `add Relaunch/Docs`
    70  bob     confirmed bob#6 `assign Relaunch/Docs to bob`

Everyone sees:
  Launch
  Relaunch
  Relaunch/Docs (assigned to bob)
Commands: 4 accepted, 1 rejected, 2 withdrawn
Messages: 9 sent, 0 lost, 0 duplicated
Crashes: 1
