// The network, the clock and crashes.
import ./helpers { ann }
import ./scenes { after_clash, ann_does, answer, pair, say, transcript }

// Plays a scene with many seeds, and returns each transcript that came of it. The model tests would
// pass if no node ever crashed, so these check that each kind of crash does happen.
fn outcomes(scene: fn(edit World)) -> Set<List<Text>> {
  var seen = Set<List<Text>>()
  for seed in 0..50 {
    var world = World(["ann"], Faults {}, seed)
    scene(edit world)
    seen.add(transcript(edit world))
  }

  seen
}

// Gives each node an even chance of crashing during `risky`, and forgets the events before that.
fn World.at_risk(edit self, risky: fn(edit World)) {
  _ = @take_entries()
  @faults.crashes = 50
  risky(edit self)
  @faults.crashes = 0
}

fn World.in_flight(self) -> List<Message> {
  var network = copy @network, messages = List<Message>()
  while network.next_by(Int.max_value()) is some(packet) { messages.push(packet.message) }
  messages
}

test "two people create the same project at the same moment" {
  var world = pair()
  say(edit world, "ann", "create Launch")
  say(edit world, "bob", "create Launch")
  say(edit world, "bob", "add Launch/Docs")
  say(edit world, "bob", "delete Launch")
  world.settle()
  expect transcript(edit world) == [
    "0 ann queued ann#1 `create Launch`",
    "0 ann   + Launch",
    "0 bob queued bob#1 `create Launch`",
    "0 bob   + Launch",
    "0 bob queued bob#2 `add Launch/Docs`",
    "0 bob   + Launch/Docs (unclaimed)",
    "0 bob refused `delete Launch`: the project still has tasks",
    "10 server accepts ann#1",
    "10 server rejects bob#1: there's already a project called Launch",
    "10 server withdraws bob#2",
    "20 ann confirmed ann#1 `create Launch`",
    "20 bob   - Launch",
    "20 bob   - Launch/Docs (unclaimed)",
    "20 bob   + Launch",
    "20 bob REJECTED bob#1 `create Launch`: there's already a project called Launch",
    "20 bob   withdrawn with it: bob#2 `add Launch/Docs`",
  ]
}

test "an offline client works alone, and catches up when it's back" {
  var world = pair()
  world.set_online("bob", false)
  say(edit world, "ann", "create Launch")
  say(edit world, "bob", "create Office")
  world.settle()
  world.wait(1000)
  expect screen.rows(world.devices["ann"].shown) == ["Launch"]
  expect screen.rows(world.devices["bob"].shown) == ["Office"]

  world.set_online("bob", true)
  world.settle()
  expect screen.rows(world.devices[each("ann", "bob")].shown) == ["Launch", "Office"]
}

test "a bad network only slows things down" (seed: Int) {
  var world = pair(Faults { loss: 60, duplicates: 60, jitter: 300 }, seed)
  say(edit world, "ann", "create Launch")
  say(edit world, "ann", "add Launch/Docs")
  say(edit world, "ann", "assign Launch/Docs to bob")
  world.settle()
  expect world.log().map(decision => decision.id) == [ann(1), ann(2), ann(3)]
  expect screen.rows(world.devices["bob"].shown) == ["Launch", "Launch/Docs (assigned to bob)"]
}

test "a command outlives crashes of its client and the server" {
  var world = pair()
  world.stop("server")
  say(edit world, "ann", "create Launch")
  world.stop("ann")
  say(edit world, "ann", "create Office")
  world.settle()
  world.wait(250)
  world.finish()
  expect transcript(edit world) == [
    "0 server crashes",
    "0 ann queued ann#1 `create Launch`",
    "0 ann   + Launch",
    "0 ann crashes",
    "0 ann refused `create Office`: the app isn't running",
    "250 server restarts",
    "250 ann restarts",
    "310 server accepts ann#1",
    "320 ann confirmed ann#1 `create Launch`",
    "320 bob   + Launch",
  ]
}

test "a run ends even if nearly everything fails" (seed: Int) {
  var world = pair(Faults { loss: 90, crashes: 99 }, seed)
  say(edit world, "ann", "create Launch")
  say(edit world, "bob", "create Launch")
  world.finish()
  expect world.log().size == 2
  expect screen.rows(world.devices[each("ann", "bob")].shown) == ["Launch"]
  expect world.take_entries().count(entry => entry.event is :told(_)) == 2
}

test "each client polls every 100 ms plus twice the jitter" {
  var world = pair(Faults { jitter: 30 })
  for beats in 0..3 {
    world.wait(159)
    expect world.network.sent == 2 * beats
    world.wait(1)
    expect world.network.sent == 2 * (beats + 1)
  }
}

test "a step that changes nothing prints nothing" {
  var world = pair()
  node = each("ann", "server")
  world.restart(node)
  world.set_online("bob", true)
  expect transcript(edit world).is_empty()

  for _ in 0..2 {
    world.stop(node)
    world.set_online("bob", false)
  }

  expect transcript(edit world) == ["0 {node} crashes", "0 bob goes offline"]
  expect world.crash_count == 1
}

test "what a client sent before it dropped out is decided, and settling doesn't wait for it" {
  var world = pair()
  say(edit world, "ann", "create Launch")
  if each(false, true) { world.stop("ann") } else { world.set_online("ann", false) }
  world.wait(1000)
  world.settle()
  expect world.now == 1000
  expect transcript(edit world)[3..] == ["10 server accepts ann#1", "20 bob   + Launch"]
}

test "a client may crash after it saves a command, and then neither shows nor sends it" {
  seen = outcomes((edit world) => {
    world.at_risk((edit risky) => say(edit risky, "ann", "create A"))
    world.wait(10)
  })

  expect seen == Set.of<List<Text>>([
    ["0 ann queued ann#1 `create A`", "0 ann   + A", "10 server accepts ann#1"],
    ["0 ann queued ann#1 `create A`", "0 ann crashes"],
  ])
}

test "a client may crash after it saves a retry, and then has all of it, once" {
  var seen = Set<Bool>()
  for seed in 0..20 {
    var world = after_clash(["create A", "add A/x"])
    ann_does(edit world, ["delete A"])
    world.rng = random.new(seed)
    world.at_risk((edit risky) => say(edit risky, "bob", "retry 1"))
    seen.add(world.devices["bob"].client is :down(_))
    world.restart("bob")
    expect answer(edit world, "kept") == ["nothing is kept"]
    expect screen.rows(world.finish()) == ["A", "A/x (unclaimed)", "B"]
    expect world.log().count(decision => decision.id.author == "bob") == 4
  }

  expect seen.size == 2
}

test "the server may crash before or after it saves a verdict, and then sends nothing" {
  seen = outcomes((edit world) => {
    say(edit world, "ann", "create A")
    world.at_risk((edit risky) => risky.wait(10))
    world.wait(10)
  })

  expect seen == Set.of<List<Text>>([
    ["10 server accepts ann#1", "20 ann confirmed ann#1 `create A`"],
    ["10 server accepts ann#1", "10 server crashes"],
    ["10 server crashes"],
  ])
}

test "a client may crash before or after it saves a verdict, and shows a saved one on restarting" {
  seen = outcomes((edit world) => {
    say(edit world, "ann", "create A")
    world.wait(10)
    world.at_risk((edit risky) => risky.wait(10))
    world.restart("ann")
  })

  expect seen == Set.of<List<Text>>([
    ["20 ann confirmed ann#1 `create A`"],
    ["20 ann crashes", "20 ann restarts", "20 ann confirmed ann#1 `create A`"],
    ["20 ann crashes", "20 ann restarts"],
  ])
}

test "a node that crashed by chance has an even chance of restarting at a heartbeat" {
  node = each("ann", "server")
  var restarts = 0
  for seed in 0..200 {
    var world = pair(Faults {}, seed)
    world.crash(node)
    world.wait(100)
    if transcript(edit world).has("100 {node} restarts") { restarts += 1 }
  }

  expect 75 < restarts < 125
}

test "a busy client on a slow network isn't sent the log again for each of its commands" {
  var world = World(["ann"], Faults { jitter: 100 }, 1)
  for number in 0..400 {
    say(edit world, "ann", "create P{number}")
    world.wait(1)
  }

  carried = world.in_flight()
    .sum(message => if message is :patch(_, patch) { patch.decisions.size } else { 0 })
  expect world.log().size > 200 and carried <= 2 * world.log().size
}

type Who = ann | bob
type Jitter = u32 where it <= 1000

// Each command and each verdict is sent once when it's new, and may be sent again at a heartbeat,
// whose round trip ends before the next. A network that repeats messages can double each of those,
// and the server answers both copies of a heartbeat.
test "only a few copies of a command or a verdict are on their way to a node at once" (
  turns: List<(Who, u8)>,
  faults: Faults,
  jitter: Jitter,
  seed: Int,
) {
  var world = pair(Faults { ..faults, jitter }, seed)
  for turn, (who, pause) in turns {
    for number in 0..5 { say(edit world, who.name, "create P{turn}-{number}") }
    world.wait(pause)

    deliveries = world.in_flight().flat_map(message => match message {
      :request(_, request) => request.calls.value.map(call => (Text(server_name), call.id))
      :patch(name, patch) => patch.decisions.map(decision => (name, decision.id))
    })

    for (node, _), copies in deliveries.group_by(delivery => delivery) {
      most = if faults.duplicates == 0 { 2 } else if node == server_name { 4 } else { 6 }
      expect copies.size <= most
    }
  }
}
