     0  ann     queued ann#1 `create P`
     0  ann       + P
     1  ann     queued ann#2 `create Q`
     1  ann       + Q
     2  ann     queued ann#3 `add P/Back`
     2  ann       + P/Back (unclaimed)
     3  ann     queued ann#4 `add P/Taken`
     3  ann       + P/Taken (unclaimed)
     4  ann     queued ann#5 `add P/Mine`
     4  ann       + P/Mine (unclaimed)
    10  server  accepts ann#1
    11  server  accepts ann#2
    12  server  accepts ann#3
    13  server  accepts ann#4
    14  server  accepts ann#5
    20  ann     confirmed ann#1 `create P`
    20  bob       + P
    21  ann     confirmed ann#2 `create Q`
    21  bob       + Q
    22  ann     confirmed ann#3 `add P/Back`
    22  bob       + P/Back (unclaimed)
    23  ann     confirmed ann#4 `add P/Taken`
    23  bob       + P/Taken (unclaimed)
    24  ann     confirmed ann#5 `add P/Mine`
    24  bob       + P/Mine (unclaimed)
    24  ann     goes offline
    24  ann     queued ann#6 `delete P/Back`
    24  ann       - P/Back (unclaimed)
    25  ann     queued ann#7 `delete P/Taken`
    25  ann       - P/Taken (unclaimed)
    26  ann     queued ann#8 `assign P/Mine to ann`
    26  ann       ~ P/Mine (unclaimed) -> P/Mine (assigned to ann)
    27  ann     queued ann#9 `delete P/Mine`
    27  ann       - P/Mine (assigned to ann)
    28  bob     queued bob#1 `move P/Back to Q`
    28  bob       ~ P/Back (unclaimed) -> Q/Back (unclaimed)
    29  bob     queued bob#2 `move Q/Back to P`
    29  bob       ~ Q/Back (unclaimed) -> P/Back (unclaimed)
    30  bob     queued bob#3 `move P/Taken to Q`
    30  bob       ~ P/Taken (unclaimed) -> Q/Taken (unclaimed)
    31  bob     queued bob#4 `assign Q/Taken to bob`
    31  bob       ~ Q/Taken (unclaimed) -> Q/Taken (assigned to bob)
    32  bob     queued bob#5 `move P/Mine to Q`
    32  bob       ~ P/Mine (unclaimed) -> Q/Mine (unclaimed)
    38  server  accepts bob#1
    39  server  accepts bob#2
    40  server  accepts bob#3
    41  server  accepts bob#4
    42  server  accepts bob#5
    48  bob     confirmed bob#1 `move P/Back to Q`
    49  bob     confirmed bob#2 `move Q/Back to P`
    50  bob     confirmed bob#3 `move P/Taken to Q`
    51  bob     confirmed bob#4 `assign Q/Taken to bob`
    52  bob     confirmed bob#5 `move P/Mine to Q`
    52  ann     comes online
    62  server  accepts ann#6
    62  server  rejects ann#7: the task is assigned to bob
    62  server  accepts ann#8
    62  server  rejects ann#9: the task is now in Q
    72  ann     confirmed ann#6 `delete P/Back`
    72  ann     REJECTED ann#7 `delete P/Taken`: the task is assigned to bob
    72  ann     confirmed ann#8 `assign P/Mine to ann`
    72  ann     REJECTED ann#9 `delete P/Mine`: the task is now in Q
    72  ann       + Q/Mine (assigned to ann)
    72  ann       + Q/Taken (assigned to bob)
    72  bob       - P/Back (unclaimed)
    72  bob       ~ Q/Mine (unclaimed) -> Q/Mine (assigned to ann)

Everyone sees:
  P
  Q
  Q/Mine (assigned to ann)
  Q/Taken (assigned to bob)
Commands: 12 accepted, 2 rejected, 0 withdrawn
Messages: 33 sent, 0 lost, 0 duplicated
Crashes: 0
