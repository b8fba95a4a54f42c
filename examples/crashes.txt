# The server accepts ann's command, but she crashes before she hears, and then it crashes too.
# She sends the command again, and it isn't decided a second time.
clients ann bob
ann: create Launch
crash ann
wait 50
crash server
restart ann
ann: add Launch/Docs
wait 200
restart server
