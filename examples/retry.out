     0  bob     goes offline
     0  ann     queued ann#1 `create Launch`
     0  ann       + Launch
     1  ann     queued ann#2 `add Launch/Docs`
     1  ann       + Launch/Docs (unclaimed)
    10  server  accepts ann#1
    11  server  accepts ann#2
    20  ann     confirmed ann#1 `create Launch`
    21  ann     confirmed ann#2 `add Launch/Docs`
    21  bob     queued bob#1 `create Launch`
    21  bob       + Launch
    22  bob     queued bob#2 `add Launch/Docs`
    22  bob       + Launch/Docs (unclaimed)
    23  bob     queued bob#3 `assign Launch/Docs to bob`
    23  bob       ~ Launch/Docs (unclaimed) -> Launch/Docs (assigned to bob)
    24  bob     queued bob#4 `add Launch/Logo`
    24  bob       + Launch/Logo (unclaimed)
    25  bob     comes online
    35  server  rejects bob#1: there's already a project called Launch
    35  server  withdraws bob#2
    35  server  withdraws bob#3
    35  server  withdraws bob#4
    45  bob     REJECTED bob#1 `create Launch`: there's already a project called Launch
    45  bob       withdrawn with it: bob#2 `add Launch/Docs`
    45  bob       withdrawn with it: bob#3 `assign Launch/Docs to bob`
    45  bob       withdrawn with it: bob#4 `add Launch/Logo`
    45  bob       - Launch
    45  bob       - Launch/Docs (assigned to bob)
    45  bob       - Launch/Logo (unclaimed)
    45  bob       + Launch
    45  bob       + Launch/Docs (unclaimed)
    45  bob     kept bob#1 `create Launch`: there's already a project called Launch
    45  bob       kept with it: bob#2 `add Launch/Docs`
    45  bob       kept with it: bob#3 `assign Launch/Docs to bob`
    45  bob       kept with it: bob#4 `add Launch/Logo`
    46  bob     retries bob#1 into Launch
    46  bob     kept bob#2 `add Launch/Docs`: the project already has a task called Docs
    46  bob       kept with it: bob#3 `assign Launch/Docs to bob`
    46  bob     queued bob#5 `add Launch/Logo`, in place of bob#4
    46  bob       + Launch/Logo (unclaimed)
    47  bob     retries bob#2 as Manual
    47  bob     queued bob#6 `add Launch/Manual`, in place of bob#2
    47  bob     queued bob#7 `assign Launch/Manual to bob`, in place of bob#3
    47  bob       + Launch/Manual (assigned to bob)
    48  bob     nothing is kept
    56  server  accepts bob#5
    57  server  accepts bob#6
    57  server  accepts bob#7
    66  ann       + Launch/Logo (unclaimed)
    66  bob     confirmed bob#5 `add Launch/Logo`
    67  ann       + Launch/Manual (assigned to bob)
    67  bob     confirmed bob#6 `add Launch/Manual`
    67  bob     confirmed bob#7 `assign Launch/Manual to bob`

Everyone sees:
  Launch
  Launch/Docs (unclaimed)
  Launch/Logo (unclaimed)
  Launch/Manual (assigned to bob)
Commands: 5 accepted, 1 rejected, 3 withdrawn
Messages: 15 sent, 0 lost, 0 duplicated
Crashes: 0
