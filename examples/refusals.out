     0  ann        queued ann#1 `create Launch`
     0  ann          + Launch
     1  ann        queued ann#2 `create launch`
     1  ann          + launch
     2  ann        refused `create Launch`: there's already a project called Launch
     3  ann        queued ann#3 `add Launch/T`
     3  ann          + Launch/T (unclaimed)
     4  ann        refused `add Launch/T`: the project already has a task called T
     5  ann        refused `add Nowhere/T`: the project doesn't exist
     6  ann        refused `release Launch/T`: the task isn't assigned to anyone
     7  ann        refused `move Launch/T to Launch`: the project already has a task called T
     8  ann        refused `delete Launch`: the project still has tasks
     9  ann        queued ann#4 `assign Launch/T to ops:night`
     9  ann          ~ Launch/T (unclaimed) -> Launch/T (assigned to ops:night)
    10  server     accepts ann#1
    10  ann        refused `finish Launch/T`: the task is assigned to ops:night
    11  server     accepts ann#2
    11  ann        refused `delete Launch/T`: the task is assigned to ops:night
    13  server     accepts ann#3
    19  server     accepts ann#4
    20  ann        confirmed ann#1 `create Launch`
    20  ops:night    + Launch
    21  ann        confirmed ann#2 `create launch`
    21  ops:night    + launch
    23  ann        confirmed ann#3 `add Launch/T`
    23  ops:night    + Launch/T (unclaimed)
    29  ann        confirmed ann#4 `assign Launch/T to ops:night`
    29  ops:night    ~ Launch/T (unclaimed) -> Launch/T (assigned to ops:night)
    29  ops:night  queued ops:night#1 `finish Launch/T`
    29  ops:night    ~ Launch/T (assigned to ops:night) -> Launch/T (done by ops:night)
    30  ops:night  refused `release Launch/T`: the task was finished by ops:night
    31  ops:night  refused `finish launch/T`: the task doesn't exist
    39  server     accepts ops:night#1
    49  ann          ~ Launch/T (assigned to ops:night) -> Launch/T (done by ops:night)
    49  ops:night  confirmed ops:night#1 `finish Launch/T`

Everyone sees:
  Launch
  Launch/T (done by ops:night)
  launch
Commands: 5 accepted, 0 rejected, 0 withdrawn
Messages: 15 sent, 0 lost, 0 duplicated
Crashes: 0
