     0  bob     goes offline
     0  ann     queued ann#1 `create Launch`
     0  ann       + Launch
     1  ann     queued ann#2 `add Launch/Docs`
     1  ann       + Launch/Docs (unclaimed)
    10  server  accepts ann#1
    11  server  accepts ann#2
    20  ann     confirmed ann#1 `create Launch`
    21  ann     confirmed ann#2 `add Launch/Docs`
    21  bob     queued bob#1 `create Launch`
    21  bob       + Launch
    22  bob     queued bob#2 `add Launch/Docs`
    22  bob       + Launch/Docs (unclaimed)
    23  bob     queued bob#3 `add Launch/Logo`
    23  bob       + Launch/Logo (unclaimed)
    24  bob     queued bob#4 `assign Launch/Docs to bob`
    24  bob       ~ Launch/Docs (unclaimed) -> Launch/Docs (assigned to bob)
    25  bob     queued bob#5 `assign Launch/Logo to ann`
    25  bob       ~ Launch/Logo (unclaimed) -> Launch/Logo (assigned to ann)
    26  bob     queued bob#6 `finish Launch/Docs`
    26  bob       ~ Launch/Docs (assigned to bob) -> Launch/Docs (done by bob)
    27  bob     comes online
    37  server  rejects bob#1: there's already a project called Launch
    37  server  withdraws bob#2
    37  server  withdraws bob#3
    37  server  withdraws bob#4
    37  server  withdraws bob#5
    37  server  withdraws bob#6
    47  bob     REJECTED bob#1 `create Launch`: there's already a project called Launch
    47  bob       withdrawn with it: bob#2 `add Launch/Docs`
    47  bob       withdrawn with it: bob#3 `add Launch/Logo`
    47  bob       withdrawn with it: bob#4 `assign Launch/Docs to bob`
    47  bob       withdrawn with it: bob#5 `assign Launch/Logo to ann`
    47  bob       withdrawn with it: bob#6 `finish Launch/Docs`
    47  bob       - Launch
    47  bob       - Launch/Docs (done by bob)
    47  bob       - Launch/Logo (assigned to ann)
    47  bob       + Launch
    47  bob       + Launch/Docs (unclaimed)
    47  bob     retries bob#1 into Launch
    47  bob     kept bob#2 `add Launch/Docs`: the project already has a task called Docs
    47  bob       kept with it: bob#4 `assign Launch/Docs to bob`
    47  bob       kept with it: bob#6 `finish Launch/Docs`
    47  bob     queued bob#7 `add Launch/Logo`, in place of bob#3
    47  bob     queued bob#8 `assign Launch/Logo to ann`, in place of bob#5
    47  bob       + Launch/Logo (assigned to ann)
    57  server  accepts bob#7
    57  server  accepts bob#8
    67  ann       + Launch/Logo (assigned to ann)
    67  bob     confirmed bob#7 `add Launch/Logo`
    67  bob     confirmed bob#8 `assign Launch/Logo to ann`
    67  bob     retries bob#2 as Manual
    67  bob     queued bob#9 `add Launch/Manual`, in place of bob#2
    67  bob     queued bob#10 `assign Launch/Manual to bob`, in place of bob#4
    67  bob     queued bob#11 `finish Launch/Manual`, in place of bob#6
    67  bob       + Launch/Manual (done by bob)
    77  server  accepts bob#9
    77  server  accepts bob#10
    77  server  accepts bob#11
    87  ann       + Launch/Manual (done by bob)
    87  bob     confirmed bob#9 `add Launch/Manual`
    87  bob     confirmed bob#10 `assign Launch/Manual to bob`
    87  bob     confirmed bob#11 `finish Launch/Manual`

Everyone sees:
  Launch
  Launch/Docs (unclaimed)
  Launch/Logo (assigned to ann)
  Launch/Manual (done by bob)
Commands: 7 accepted, 1 rejected, 5 withdrawn
Messages: 15 sent, 0 lost, 0 duplicated
Crashes: 0
