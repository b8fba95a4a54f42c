     0  bob     goes offline
     0  bob     queued bob#1 `create Lanuch`
     0  bob       + Lanuch
     1  bob     queued bob#2 `add Lanuch/Docs`
     1  bob       + Lanuch/Docs (unclaimed)
     2  bob     queued bob#3 `create Office`
     2  bob       + Office
     3  bob     queued bob#4 `assign Lanuch/Docs to bob`
     3  bob       ~ Lanuch/Docs (unclaimed) -> Lanuch/Docs (assigned to bob)
     4  bob     cancelled bob#1 `create Lanuch`
     4  bob       cancelled with it: bob#2 `add Lanuch/Docs`
     4  bob       cancelled with it: bob#4 `assign Lanuch/Docs to bob`
     4  bob       - Lanuch
     4  bob       - Lanuch/Docs (assigned to bob)
     5  bob     kept bob#1 `create Lanuch`: it was cancelled
     5  bob       kept with it: bob#2 `add Lanuch/Docs`
     5  bob       kept with it: bob#4 `assign Lanuch/Docs to bob`
     6  bob     retries bob#1 as Launch
     6  bob     queued bob#5 `create Launch`, in place of bob#1
     6  bob     queued bob#6 `add Launch/Docs`, in place of bob#2
     6  bob     queued bob#7 `assign Launch/Docs to bob`, in place of bob#4
     6  bob       + Launch
     6  bob       + Launch/Docs (assigned to bob)
     7  bob     comes online
    17  server  withdraws bob#1
    17  server  withdraws bob#2
    17  server  accepts bob#3
    17  server  withdraws bob#4
    17  server  accepts bob#5
    17  server  accepts bob#6
    17  server  accepts bob#7
    27  ann       + Launch
    27  ann       + Launch/Docs (assigned to bob)
    27  ann       + Office
    27  bob     confirmed bob#3 `create Office`
    27  bob     confirmed bob#5 `create Launch`
    27  bob     confirmed bob#6 `add Launch/Docs`
    27  bob     confirmed bob#7 `assign Launch/Docs to bob`

Everyone sees:
  Launch
  Launch/Docs (assigned to bob)
  Office
Commands: 4 accepted, 0 rejected, 3 withdrawn
Messages: 3 sent, 0 lost, 0 duplicated
Crashes: 0
