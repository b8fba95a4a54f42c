import ./helpers { ann }

fn World.transcript(edit self) -> List<Text> {
  @take_entries()
    .flat_map(entry => entry.event.lines().map(line => "{entry.time} {entry.node} {line}"))
}

fn World.say(edit self, name: Str, line: Str) {
  @act(name, actions.parse(line.words().list()) else panic("not an action"))
}

fn pair(faults: Faults = Faults {}, seed: Int = 0) -> World { World(["ann", "bob"], faults, seed) }

test "two people create the same project at the same moment" {
  var world = pair()
  world.say("ann", "create Launch")
  world.say("bob", "create Launch")
  world.say("bob", "add Launch/Docs")
  world.say("bob", "delete Launch")
  world.settle()
  expect world.transcript() == [
    "0 ann queued ann#1 `create Launch`",
    "0 ann   + Launch",
    "0 bob queued bob#1 `create Launch`",
    "0 bob   + Launch",
    "0 bob queued bob#2 `add Launch/Docs`",
    "0 bob   + Launch/Docs (unclaimed)",
    "0 bob refused `delete Launch`: the project still has tasks",
    "10 server accepts ann#1",
    "10 server rejects bob#1: there's already a project called Launch",
    "10 server withdraws bob#2",
    "20 ann confirmed ann#1 `create Launch`",
    "20 bob   - Launch",
    "20 bob   - Launch/Docs (unclaimed)",
    "20 bob   + Launch",
    "20 bob REJECTED bob#1 `create Launch`: there's already a project called Launch",
    "20 bob   withdrawn with it: bob#2 `add Launch/Docs`",
  ]
}

test "an offline client works alone, and catches up when it's back" {
  var world = pair()
  world.set_online("bob", false)
  world.say("ann", "create Launch")
  world.say("bob", "create Office")
  world.settle()
  world.wait(1000)
  expect screen.rows(world.devices["ann"].shown) == ["Launch"]
  expect screen.rows(world.devices["bob"].shown) == ["Office"]

  world.set_online("bob", true)
  world.settle()
  expect screen.rows(world.devices[each("ann", "bob")].shown) == ["Launch", "Office"]
}

test "a bad network only slows things down" (seed: Int) {
  var world = pair(Faults { loss: 60, duplicates: 60, jitter: 300 }, seed)
  world.say("ann", "create Launch")
  world.say("ann", "add Launch/Docs")
  world.say("ann", "assign Launch/Docs to bob")
  world.settle()
  expect world.log().map(decision => decision.id) == [ann(1), ann(2), ann(3)]
  expect screen.rows(world.devices["bob"].shown) == ["Launch", "Launch/Docs (assigned to bob)"]
}

test "a command outlives crashes of its client and the server" {
  var world = pair()
  world.stop("server")
  world.say("ann", "create Launch")
  world.stop("ann")
  world.say("ann", "create Office")
  world.settle()
  world.wait(250)
  world.finish()
  expect world.transcript() == [
    "0 server crashes",
    "0 ann queued ann#1 `create Launch`",
    "0 ann   + Launch",
    "0 ann crashes",
    "0 ann refused `create Office`: the app isn't running",
    "250 server restarts",
    "250 ann restarts",
    "310 server accepts ann#1",
    "320 ann confirmed ann#1 `create Launch`",
    "320 bob   + Launch",
  ]
}

test "a run ends even if nearly everything fails" (seed: Int) {
  var world = pair(Faults { loss: 90, crashes: 99 }, seed)
  world.say("ann", "create Launch")
  world.say("bob", "create Launch")
  world.finish()
  expect world.log().size == 2
  expect screen.rows(world.devices[each("ann", "bob")].shown) == ["Launch"]
  expect world.take_entries().count(entry => entry.event is :told(_)) == 2
}
