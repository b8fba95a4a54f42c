     0  ann     queued ann#1 `create Old`
     0  ann       + Old
     1  ann     queued ann#2 `add Old/T`
     1  ann       + Old/T (unclaimed)
     2  ann     queued ann#3 `create Keep`
     2  ann       + Keep
    10  server  accepts ann#1
    11  server  accepts ann#2
    12  server  accepts ann#3
    20  ann     confirmed ann#1 `create Old`
    20  bob       + Old
    21  ann     confirmed ann#2 `add Old/T`
    21  bob       + Old/T (unclaimed)
    22  ann     confirmed ann#3 `create Keep`
    22  bob       + Keep
    22  ann     goes offline
    22  ann     queued ann#4 `delete Old/T`
    22  ann       - Old/T (unclaimed)
    23  ann     queued ann#5 `delete Old`
    23  ann       - Old
    24  bob     queued bob#1 `move Old/T to Keep`
    24  bob       ~ Old/T (unclaimed) -> Keep/T (unclaimed)
    34  server  accepts bob#1
    44  bob     confirmed bob#1 `move Old/T to Keep`
    44  ann     crashes
    44  ann     restarts
    44  ann     comes online
    54  server  rejects ann#4: the task is now in Keep
    54  server  accepts ann#5
    64  ann     REJECTED ann#4 `delete Old/T`: the task is now in Keep
    64  ann     confirmed ann#5 `delete Old`
    64  ann       + Keep/T (unclaimed)
    64  bob       - Old
    64  ann     kept ann#4 `delete Old/T`: the task is now in Keep
    65  ann     retries ann#4
    65  ann     queued ann#6 `delete Keep/T`, in place of ann#4
    65  ann       - Keep/T (unclaimed)
    75  server  accepts ann#6
    85  ann     confirmed ann#6 `delete Keep/T`
    85  bob       - Keep/T (unclaimed)

Everyone sees:
  Keep
Commands: 6 accepted, 1 rejected, 0 withdrawn
Messages: 18 sent, 0 lost, 0 duplicated
Crashes: 1
