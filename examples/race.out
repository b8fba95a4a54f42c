     0  ann     queued ann#1 `create Launch`
     0  ann       + Launch
     1  ann     queued ann#2 `add Launch/Docs`
     1  ann       + Launch/Docs (unclaimed)
    10  server  accepts ann#1
    11  server  accepts ann#2
    20  ann     confirmed ann#1 `create Launch`
    20  bob       + Launch
    21  ann     confirmed ann#2 `add Launch/Docs`
    21  bob       + Launch/Docs (unclaimed)
    21  ann     queued ann#3 `assign Launch/Docs to ann`
    21  ann       ~ Launch/Docs (unclaimed) -> Launch/Docs (assigned to ann)
    22  bob     queued bob#1 `assign Launch/Docs to bob`
    22  bob       ~ Launch/Docs (unclaimed) -> Launch/Docs (assigned to bob)
    31  server  accepts ann#3
    32  server  rejects bob#1: the task is assigned to ann
    41  ann     confirmed ann#3 `assign Launch/Docs to ann`
    41  bob       ~ Launch/Docs (assigned to bob) -> Launch/Docs (assigned to ann)
    42  bob     REJECTED bob#1 `assign Launch/Docs to bob`: the task is assigned to ann

Everyone sees:
  Launch
  Launch/Docs (assigned to ann)
Commands: 3 accepted, 1 rejected, 0 withdrawn
Messages: 12 sent, 0 lost, 0 duplicated
Crashes: 0
