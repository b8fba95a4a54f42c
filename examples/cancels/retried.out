     0  bob     queued bob#1 `create P`
     0  bob       + P
     1  bob     queued bob#2 `add P/T`
     1  bob       + P/T (unclaimed)
    10  server  accepts bob#1
    11  server  accepts bob#2
    20  bob     confirmed bob#1 `create P`
    21  bob     confirmed bob#2 `add P/T`
    21  bob     goes offline
    21  bob     queued bob#3 `create Q`
    21  bob       + Q
    22  bob     queued bob#4 `move P/T to Q`
    22  bob       ~ P/T (unclaimed) -> Q/T (unclaimed)
    23  bob     queued bob#5 `assign Q/T to bob`
    23  bob       ~ Q/T (unclaimed) -> Q/T (assigned to bob)
    24  bob     cancelled bob#5 `assign Q/T to bob`
    24  bob       ~ Q/T (assigned to bob) -> Q/T (unclaimed)
    25  bob     cancelled bob#3 `create Q`
    25  bob       cancelled with it: bob#4 `move P/T to Q`
    25  bob       - Q
    25  bob       ~ Q/T (unclaimed) -> P/T (unclaimed)
    26  bob     kept bob#3 `create Q`: it was cancelled
    26  bob       kept with it: bob#4 `move P/T to Q`
    26  bob     kept bob#5 `assign Q/T to bob`: it was cancelled
    27  bob     retries bob#5
    27  bob     queued bob#6 `assign P/T to bob`, in place of bob#5
    27  bob       ~ P/T (unclaimed) -> P/T (assigned to bob)
    28  bob     cancelled bob#6 `assign P/T to bob`
    28  bob       ~ P/T (assigned to bob) -> P/T (unclaimed)
    29  bob     retries bob#6
    29  bob     queued bob#7 `assign P/T to bob`, in place of bob#6
    29  bob       ~ P/T (unclaimed) -> P/T (assigned to bob)
    30  bob     kept bob#3 `create Q`: it was cancelled
    30  bob       kept with it: bob#4 `move P/T to Q`
    31  bob     comes online
    41  server  withdraws bob#3
    41  server  withdraws bob#4
    41  server  withdraws bob#5
    41  server  withdraws bob#6
    41  server  accepts bob#7
    51  bob     confirmed bob#7 `assign P/T to bob`

Everyone sees:
  P
  P/T (assigned to bob)
Commands: 3 accepted, 0 rejected, 4 withdrawn
Messages: 6 sent, 0 lost, 0 duplicated
Crashes: 0
