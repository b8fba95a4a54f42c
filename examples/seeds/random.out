    15  ann     queued ann#1 `create Website`
    15  ann       + Website
    43  ann     queued ann#2 `delete Website`
    43  ann       - Website
    70  server  accepts ann#1
    83  ann     refused `add Launch/Docs`: the project doesn't exist
   111  ann     queued ann#3 `create Office`
   111  ann       + Office
   132  server  accepts ann#2
   139  ann     confirmed ann#1 `create Website`
   140  ann     queued ann#4 `create Hiring`
   140  ann       + Hiring
   154  bob     queued bob#1 `create Launch`
   154  bob       + Launch
   166  ann     queued ann#5 `create Launch`
   166  ann       + Launch
   195  bob     queued bob#2 `delete Launch`
   195  bob       - Launch
   196  server  accepts ann#3
   202  server  accepts bob#1
   209  bob     queued bob#3 `create Office`
   209  bob       + Office
   230  ann     queued ann#6 `delete Hiring`
   230  ann       - Hiring
   235  ann     queued ann#7 `add Launch/Docs`
   235  ann       + Launch/Docs (unclaimed)
   250  ann     queued ann#8 `delete Launch/Docs`
   250  ann       - Launch/Docs (unclaimed)
   270  server  accepts ann#4
   270  server  rejects ann#5: there's already a project called Launch
   270  server  accepts ann#6
   270  server  withdraws ann#7
   270  server  withdraws ann#8
   275  ann     queued ann#9 `delete Launch`
   275  ann       - Launch
   276  server  accepts bob#2
   306  ann     confirmed ann#2 `delete Website`
   306  ann     confirmed ann#3 `create Office`
   306  ann     confirmed ann#4 `create Hiring`
   306  ann     REJECTED ann#5 `create Launch`: there's already a project called Launch
   306  ann       withdrawn with it: ann#7 `add Launch/Docs`
   306  ann       withdrawn with it: ann#8 `delete Launch/Docs`
   306  ann       withdrawn with it: ann#9 `delete Launch`
   306  ann     confirmed ann#6 `delete Hiring`
   306  ann       + Launch
   312  ann     retries ann#5 into Office
   312  ann     queued ann#10 `add Office/Docs`, in place of ann#7
   312  ann     queued ann#11 `delete Office/Docs`, in place of ann#8
   312  ann     kept ann#9 `delete Launch`: the project doesn't exist
   313  server  rejects bob#3: there's already a project called Office
   315  ann     discarded ann#9 `delete Launch`
   343  server  withdraws ann#9
   344  ann     queued ann#12 `add Launch/Budget`
   344  ann       + Launch/Budget (unclaimed)
   358  server  accepts ann#10
   358  server  accepts ann#11
   363  ann       - Launch
   363  ann       - Launch/Budget (unclaimed)
   374  bob     confirmed bob#1 `create Launch`
   374  bob     confirmed bob#2 `delete Launch`
   374  bob     REJECTED bob#3 `create Office`: there's already a project called Office
   374  bob       - Office
   374  bob       + Office
   381  ann     queued ann#13 `create Hiring`
   381  ann       + Hiring
   411  bob     retries bob#3 as Launch
   411  bob     queued bob#4 `create Launch`, in place of bob#3
   411  bob       + Launch
   444  ann     queued ann#14 `create Launch`
   444  ann       + Launch
   454  server  accepts bob#4
   468  ann     queued ann#15 `delete Office`
   468  ann       - Office
   488  bob     queued bob#5 `add Launch/Logo`
   488  bob       + Launch/Logo (unclaimed)
   506  server  accepts bob#5
   512  ann     queued ann#16 `add Hiring/Docs`
   512  ann       + Hiring/Docs (unclaimed)
   531  ann     queued ann#17 `assign Hiring/Docs to ann`
   531  ann       ~ Hiring/Docs (unclaimed) -> Hiring/Docs (assigned to ann)
   553  bob     goes offline
   553  bob     queued bob#6 `create Website`
   553  bob       + Website
   560  server  rejects ann#12: the project doesn't exist
   560  server  accepts ann#13
   560  server  rejects ann#14: there's already a project called Launch
   560  server  accepts ann#15
   560  server  accepts ann#16
   562  ann     queued ann#18 `finish Hiring/Docs`
   562  ann       ~ Hiring/Docs (assigned to ann) -> Hiring/Docs (done by ann)
   562  bob     comes online
   567  server  accepts ann#17
   596  bob     confirmed bob#4 `create Launch`
   596  bob     confirmed bob#5 `add Launch/Logo`
   803  server  accepts bob#6
   834  server  accepts ann#18
   837  ann     crashes
   866  bob     confirmed bob#6 `create Website`
   866  bob       - Office
   866  bob       + Hiring
   866  bob       + Hiring/Docs (assigned to ann)
  1117  bob       ~ Hiring/Docs (assigned to ann) -> Hiring/Docs (done by ann)
  1300  ann     restarts
  1346  ann     confirmed ann#10 `add Office/Docs`
  1346  ann     confirmed ann#11 `delete Office/Docs`
  1346  ann     REJECTED ann#12 `add Launch/Budget`: the project doesn't exist
  1346  ann     confirmed ann#13 `create Hiring`
  1346  ann     REJECTED ann#14 `create Launch`: there's already a project called Launch
  1346  ann     confirmed ann#15 `delete Office`
  1346  ann     confirmed ann#16 `add Hiring/Docs`
  1346  ann     confirmed ann#17 `assign Hiring/Docs to ann`
  1346  ann     confirmed ann#18 `finish Hiring/Docs`
  1346  ann       - Launch
  1346  ann       + Launch
  1346  ann       + Launch/Logo (unclaimed)
  1346  ann       + Website

Everyone sees:
  Hiring
  Hiring/Docs (done by ann)
  Launch
  Launch/Logo (unclaimed)
  Website
Commands: 17 accepted, 4 rejected, 3 withdrawn
Messages: 68 sent, 10 lost, 3 duplicated
Crashes: 1
