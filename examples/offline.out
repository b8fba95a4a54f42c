     0  bob     goes offline
     0  ann     queued ann#1 `create Launch`
     0  ann       + Launch
    10  server  accepts ann#1
    20  ann     confirmed ann#1 `create Launch`
    20  bob     queued bob#1 `create Launch`
    20  bob       + Launch
    21  bob     queued bob#2 `add Launch/Docs`
    21  bob       + Launch/Docs (unclaimed)
    22  bob     queued bob#3 `assign Launch/Docs to bob`
    22  bob       ~ Launch/Docs (unclaimed) -> Launch/Docs (assigned to bob)
    23  bob     queued bob#4 `create Office`
    23  bob       + Office
    24  bob     comes online
    34  server  rejects bob#1: there's already a project called Launch
    34  server  withdraws bob#2
    34  server  withdraws bob#3
    34  server  accepts bob#4
    44  ann       + Office
    44  bob     REJECTED bob#1 `create Launch`: there's already a project called Launch
    44  bob       withdrawn with it: bob#2 `add Launch/Docs`
    44  bob       withdrawn with it: bob#3 `assign Launch/Docs to bob`
    44  bob     confirmed bob#4 `create Office`
    44  bob       - Launch
    44  bob       - Launch/Docs (assigned to bob)
    44  bob       + Launch

Everyone sees:
  Launch
  Office
Commands: 2 accepted, 1 rejected, 2 withdrawn
Messages: 6 sent, 0 lost, 0 duplicated
Crashes: 0
