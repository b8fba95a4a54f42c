     0  ann     queued ann#1 `create Launch`
     0  ann       + Launch
     1  ann     crashes
    10  server  accepts ann#1
    20  bob       + Launch
    51  server  crashes
    51  ann     restarts
    51  ann     queued ann#2 `add Launch/Docs`
    51  ann       + Launch/Docs (unclaimed)
   252  server  restarts
   310  server  accepts ann#2
   320  ann     confirmed ann#1 `create Launch`
   320  ann     confirmed ann#2 `add Launch/Docs`
   320  bob       + Launch/Docs (unclaimed)

Everyone sees:
  Launch
  Launch/Docs (unclaimed)
Commands: 2 accepted, 0 rejected, 0 withdrawn
Messages: 13 sent, 0 lost, 0 duplicated
Crashes: 2
