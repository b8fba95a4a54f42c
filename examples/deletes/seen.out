     0  ann     queued ann#1 `create P`
     0  ann       + P
     1  ann     queued ann#2 `add P/T`
     1  ann       + P/T (unclaimed)
    10  server  accepts ann#1
    11  server  accepts ann#2
    20  ann     confirmed ann#1 `create P`
    20  bob       + P
    21  ann     confirmed ann#2 `add P/T`
    21  bob       + P/T (unclaimed)
    21  ann     queued ann#3 `add P/U`
    21  ann       + P/U (unclaimed)
    22  bob     queued bob#1 `assign P/T to bob`
    22  bob       ~ P/T (unclaimed) -> P/T (assigned to bob)
    23  bob     queued bob#2 `finish P/T`
    23  bob       ~ P/T (assigned to bob) -> P/T (done by bob)
    31  server  accepts ann#3
    32  server  accepts bob#1
    33  server  accepts bob#2
    41  ann     confirmed ann#3 `add P/U`
    41  bob       + P/U (unclaimed)
    42  ann       ~ P/T (unclaimed) -> P/T (assigned to bob)
    42  bob     confirmed bob#1 `assign P/T to bob`
    43  ann       ~ P/T (assigned to bob) -> P/T (done by bob)
    43  bob     confirmed bob#2 `finish P/T`
    43  ann     goes offline
    43  ann     queued ann#4 `assign P/U to ann`
    43  ann       ~ P/U (unclaimed) -> P/U (assigned to ann)
    44  ann     queued ann#5 `finish P/U`
    44  ann       ~ P/U (assigned to ann) -> P/U (done by ann)
    45  ann     queued ann#6 `delete P/U`
    45  ann       - P/U (done by ann)
    46  ann     queued ann#7 `delete P/T`
    46  ann       - P/T (done by bob)
    47  ann     queued ann#8 `delete P`
    47  ann       - P
    48  ann     comes online
    58  server  accepts ann#4
    58  server  accepts ann#5
    58  server  accepts ann#6
    58  server  accepts ann#7
    58  server  accepts ann#8
    68  ann     confirmed ann#4 `assign P/U to ann`
    68  ann     confirmed ann#5 `finish P/U`
    68  ann     confirmed ann#6 `delete P/U`
    68  ann     confirmed ann#7 `delete P/T`
    68  ann     confirmed ann#8 `delete P`
    68  bob       - P
    68  bob       - P/T (done by bob)
    68  bob       - P/U (unclaimed)

Everyone sees an empty list.
Commands: 10 accepted, 0 rejected, 0 withdrawn
Messages: 18 sent, 0 lost, 0 duplicated
Crashes: 0
