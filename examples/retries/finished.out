     0  ann     queued ann#1 `create P`
     0  ann       + P
     1  ann     queued ann#2 `add P/T`
     1  ann       + P/T (unclaimed)
     2  ann     queued ann#3 `add P/U`
     2  ann       + P/U (unclaimed)
     3  cy      nothing is kept
    10  server  accepts ann#1
    11  server  accepts ann#2
    12  server  accepts ann#3
    20  ann     confirmed ann#1 `create P`
    20  bob       + P
    20  cy        + P
    21  ann     confirmed ann#2 `add P/T`
    21  bob       + P/T (unclaimed)
    21  cy        + P/T (unclaimed)
    22  ann     confirmed ann#3 `add P/U`
    22  bob       + P/U (unclaimed)
    22  cy        + P/U (unclaimed)
    22  cy      queued cy#1 `assign P/U to cy`
    22  cy        ~ P/U (unclaimed) -> P/U (assigned to cy)
    23  cy      queued cy#2 `finish P/U`
    23  cy        ~ P/U (assigned to cy) -> P/U (done by cy)
    32  server  accepts cy#1
    33  server  accepts cy#2
    42  ann       ~ P/U (unclaimed) -> P/U (assigned to cy)
    42  bob       ~ P/U (unclaimed) -> P/U (assigned to cy)
    42  cy      confirmed cy#1 `assign P/U to cy`
    43  ann       ~ P/U (assigned to cy) -> P/U (done by cy)
    43  bob       ~ P/U (assigned to cy) -> P/U (done by cy)
    43  cy      confirmed cy#2 `finish P/U`
    43  bob     goes offline
    43  bob     queued bob#1 `create Q`
    43  bob       + Q
    44  bob     queued bob#2 `move P/T to Q`
    44  bob       ~ P/T (unclaimed) -> Q/T (unclaimed)
    45  bob     queued bob#3 `delete Q/T`
    45  bob       - Q/T (unclaimed)
    46  bob     queued bob#4 `move P/U to Q`
    46  bob       ~ P/U (done by cy) -> Q/U (done by cy)
    47  bob     queued bob#5 `delete Q/U`
    47  bob       - Q/U (done by cy)
    48  ann     queued ann#4 `create Q`
    48  ann       + Q
    49  cy      queued cy#3 `assign P/T to cy`
    49  cy        ~ P/T (unclaimed) -> P/T (assigned to cy)
    50  cy      queued cy#4 `finish P/T`
    50  cy        ~ P/T (assigned to cy) -> P/T (done by cy)
    58  server  accepts ann#4
    59  server  accepts cy#3
    60  server  accepts cy#4
    68  ann     confirmed ann#4 `create Q`
    68  cy        + Q
    69  ann       ~ P/T (unclaimed) -> P/T (assigned to cy)
    69  cy      confirmed cy#3 `assign P/T to cy`
    70  ann       ~ P/T (assigned to cy) -> P/T (done by cy)
    70  cy      confirmed cy#4 `finish P/T`
    70  bob     comes online
    80  server  rejects bob#1: there's already a project called Q
    80  server  withdraws bob#2
    80  server  withdraws bob#3
    80  server  withdraws bob#4
    80  server  withdraws bob#5
    90  bob     REJECTED bob#1 `create Q`: there's already a project called Q
    90  bob       withdrawn with it: bob#2 `move P/T to Q`
    90  bob       withdrawn with it: bob#3 `delete Q/T`
    90  bob       withdrawn with it: bob#4 `move P/U to Q`
    90  bob       withdrawn with it: bob#5 `delete Q/U`
    90  bob       - Q
    90  bob       + P/T (done by cy)
    90  bob       + P/U (done by cy)
    90  bob       + Q
    90  bob     retries bob#1 into Q
    90  bob     queued bob#6 `move P/T to Q`, in place of bob#2
    90  bob     kept bob#3 `delete Q/T`: the task was finished by cy
    90  bob     queued bob#7 `move P/U to Q`, in place of bob#4
    90  bob     queued bob#8 `delete Q/U`, in place of bob#5
    90  bob       - P/U (done by cy)
    90  bob       ~ P/T (done by cy) -> Q/T (done by cy)
   100  server  accepts bob#6
   100  server  accepts bob#7
   100  server  accepts bob#8
   110  ann       - P/U (done by cy)
   110  ann       ~ P/T (done by cy) -> Q/T (done by cy)
   110  bob     confirmed bob#6 `move P/T to Q`
   110  bob     confirmed bob#7 `move P/U to Q`
   110  bob     confirmed bob#8 `delete Q/U`
   110  cy        - P/U (done by cy)
   110  cy        ~ P/T (done by cy) -> Q/T (done by cy)
   110  bob     retries bob#3
   110  bob     kept bob#3 `delete Q/T`: the task was finished by cy
   111  bob     discarded bob#3 `delete Q/T`

Everyone sees:
  P
  Q
  Q/T (done by cy)
Commands: 11 accepted, 1 rejected, 4 withdrawn
Messages: 46 sent, 0 lost, 0 duplicated
Crashes: 0
