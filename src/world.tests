import ./helpers { ann }
import ./script

fn World.transcript(edit self) -> List<Text> {
  @take_entries()
    .flat_map(entry => entry.event.lines().map(line => "{entry.time} {entry.node} {line}"))
}

fn World.say(edit self, name: Str, line: Str) {
  @act(name, actions.parse(line.words().list()) else panic("not an action"))
}

fn pair(faults: Faults = Faults {}, seed: Int = 0) -> World { World(["ann", "bob"], faults, seed) }

test "two people create the same project at the same moment" {
  var world = pair()
  world.say("ann", "create Launch")
  world.say("bob", "create Launch")
  world.say("bob", "add Launch/Docs")
  world.say("bob", "delete Launch")
  world.settle()
  expect world.transcript() == [
    "0 ann queued ann#1 `create Launch`",
    "0 ann   + Launch",
    "0 bob queued bob#1 `create Launch`",
    "0 bob   + Launch",
    "0 bob queued bob#2 `add Launch/Docs`",
    "0 bob   + Launch/Docs (unclaimed)",
    "0 bob refused `delete Launch`: the project still has tasks",
    "10 server accepts ann#1",
    "10 server rejects bob#1: there's already a project called Launch",
    "10 server withdraws bob#2",
    "20 ann confirmed ann#1 `create Launch`",
    "20 bob   - Launch",
    "20 bob   - Launch/Docs (unclaimed)",
    "20 bob   + Launch",
    "20 bob REJECTED bob#1 `create Launch`: there's already a project called Launch",
    "20 bob   withdrawn with it: bob#2 `add Launch/Docs`",
  ]
}

test "a command on a task that was moved into a rejected project is withdrawn with it" {
  line = each("delete Launch/Docs", "assign Launch/Docs to bob", "move Launch/Docs to Hiring")
  var world = pair()
  for setup in ["create Office", "create Hiring", "add Office/Docs"] { world.say("ann", setup) }
  world.settle()
  world.say("ann", "create Launch")
  world.say("bob", "create Launch")
  world.say("bob", "move Office/Docs to Launch")
  world.say("bob", line)
  expect screen.rows(world.finish()) == ["Hiring", "Launch", "Office", "Office/Docs (unclaimed)"]
  expect world.transcript().filter(row => row.starts_with("40 bob") and row.contains("#")) == [
    "40 bob REJECTED bob#1 `create Launch`: there's already a project called Launch",
    "40 bob   withdrawn with it: bob#2 `move Office/Docs to Launch`",
    "40 bob   withdrawn with it: bob#3 `{line}`",
  ]
}

test "an offline client works alone, and catches up when it's back" {
  var world = pair()
  world.set_online("bob", false)
  world.say("ann", "create Launch")
  world.say("bob", "create Office")
  world.settle()
  world.wait(1000)
  expect screen.rows(world.devices["ann"].shown) == ["Launch"]
  expect screen.rows(world.devices["bob"].shown) == ["Office"]

  world.set_online("bob", true)
  world.settle()
  expect screen.rows(world.devices[each("ann", "bob")].shown) == ["Launch", "Office"]
}

test "a bad network only slows things down" (seed: Int) {
  var world = pair(Faults { loss: 60, duplicates: 60, jitter: 300 }, seed)
  world.say("ann", "create Launch")
  world.say("ann", "add Launch/Docs")
  world.say("ann", "assign Launch/Docs to bob")
  world.settle()
  expect world.log().map(decision => decision.id) == [ann(1), ann(2), ann(3)]
  expect screen.rows(world.devices["bob"].shown) == ["Launch", "Launch/Docs (assigned to bob)"]
}

test "a command outlives crashes of its client and the server" {
  var world = pair()
  world.stop("server")
  world.say("ann", "create Launch")
  world.stop("ann")
  world.say("ann", "create Office")
  world.settle()
  world.wait(250)
  world.finish()
  expect world.transcript() == [
    "0 server crashes",
    "0 ann queued ann#1 `create Launch`",
    "0 ann   + Launch",
    "0 ann crashes",
    "0 ann refused `create Office`: the app isn't running",
    "250 server restarts",
    "250 ann restarts",
    "310 server accepts ann#1",
    "320 ann confirmed ann#1 `create Launch`",
    "320 bob   + Launch",
  ]
}

test "a run ends even if nearly everything fails" (seed: Int) {
  var world = pair(Faults { loss: 90, crashes: 99 }, seed)
  world.say("ann", "create Launch")
  world.say("bob", "create Launch")
  world.finish()
  expect world.log().size == 2
  expect screen.rows(world.devices[each("ann", "bob")].shown) == ["Launch"]
  expect world.take_entries().count(entry => entry.event is :told(_)) == 2
}

test "each client polls every 100 ms plus twice the jitter" {
  var world = pair(Faults { jitter: 30 })
  for beats in 0..3 {
    world.wait(159)
    expect world.network.sent == 2 * beats
    world.wait(1)
    expect world.network.sent == 2 * (beats + 1)
  }
}

test "a step that changes nothing prints nothing" {
  var world = pair()
  node = each("ann", "server")
  world.restart(node)
  world.set_online("bob", true)
  expect world.transcript().is_empty()

  for _ in 0..2 {
    world.stop(node)
    world.set_online("bob", false)
  }

  expect world.transcript() == ["0 {node} crashes", "0 bob goes offline"]
  expect world.crash_count == 1
}

test "what a client sent before it dropped out is decided, and settling doesn't wait for it" {
  var world = pair()
  world.say("ann", "create Launch")
  if each(false, true) { world.stop("ann") } else { world.set_online("ann", false) }
  world.wait(1000)
  world.settle()
  expect world.now == 1000
  expect world.transcript()[3..] == ["10 server accepts ann#1", "20 bob   + Launch"]
}

// Plays a scene with many seeds, and returns each transcript that came of it. The model tests would
// pass if no node ever crashed, so these check that each kind of crash does happen.
fn outcomes(scene: fn(edit World)) -> Set<List<Text>> {
  var seen = Set<List<Text>>()
  for seed in 0..50 {
    var world = World(["ann"], Faults {}, seed)
    scene(edit world)
    seen.add(world.transcript())
  }

  seen
}

// Gives each node an even chance of crashing during `risky`, and forgets the events before that.
fn World.at_risk(edit self, risky: fn(edit World)) {
  _ = @take_entries()
  @faults.crashes = 50
  risky(edit self)
  @faults.crashes = 0
}

test "a client may crash after it saves a command, and then neither shows nor sends it" {
  seen = outcomes((edit world) => {
    world.at_risk((edit risky) => risky.say("ann", "create A"))
    world.wait(10)
  })

  expect seen == Set.of<List<Text>>([
    ["0 ann queued ann#1 `create A`", "0 ann   + A", "10 server accepts ann#1"],
    ["0 ann queued ann#1 `create A`", "0 ann crashes"],
  ])
}

test "the server may crash before or after it saves a verdict, and then sends nothing" {
  seen = outcomes((edit world) => {
    world.say("ann", "create A")
    world.at_risk((edit risky) => risky.wait(10))
    world.wait(10)
  })

  expect seen == Set.of<List<Text>>([
    ["10 server accepts ann#1", "20 ann confirmed ann#1 `create A`"],
    ["10 server accepts ann#1", "10 server crashes"],
    ["10 server crashes"],
  ])
}

test "a client may crash before or after it saves a verdict, and shows a saved one on restarting" {
  seen = outcomes((edit world) => {
    world.say("ann", "create A")
    world.wait(10)
    world.at_risk((edit risky) => risky.wait(10))
    world.restart("ann")
  })

  expect seen == Set.of<List<Text>>([
    ["20 ann confirmed ann#1 `create A`"],
    ["20 ann crashes", "20 ann restarts", "20 ann confirmed ann#1 `create A`"],
    ["20 ann crashes", "20 ann restarts"],
  ])
}

test "a node that crashed by chance has an even chance of restarting at a heartbeat" {
  node = each("ann", "server")
  var restarts = 0
  for seed in 0..200 {
    var world = pair(Faults {}, seed)
    world.crash(node)
    world.wait(100)
    if world.transcript().has("100 {node} restarts") { restarts += 1 }
  }

  expect 75 < restarts < 125
}

fn World.in_flight(self) -> List<Message> {
  var network = copy @network, messages = List<Message>()
  while network.next_by(Int.max_value()) is some(packet) { messages.push(packet.message) }
  messages
}

test "a busy client on a slow network isn't sent the log again for each of its commands" {
  var world = World(["ann"], Faults { jitter: 100 }, 1)
  for number in 0..400 {
    world.say("ann", "create P{number}")
    world.wait(1)
  }

  carried = world.in_flight()
    .sum(message => if message is :patch(_, patch) { patch.decisions.size } else { 0 })
  expect world.log().size > 200 and carried <= 2 * world.log().size
}

type Who = ann | bob
type Jitter = u32 where it <= 1000

// Each command and each verdict is sent once when it's new, and may be sent again at a heartbeat,
// whose round trip ends before the next. A network that repeats messages can double each of those,
// and the server answers both copies of a heartbeat.
test "only a few copies of a command or a verdict are on their way to a node at once" (
  turns: List<(Who, u8)>,
  faults: Faults,
  jitter: Jitter,
  seed: Int,
) {
  var world = pair(Faults { ..faults, jitter }, seed)
  for turn, (who, pause) in turns {
    for number in 0..5 { world.say(who.name, "create P{turn}-{number}") }
    world.wait(pause)

    deliveries = world.in_flight().flat_map(message => match message {
      :request(_, request) => request.calls.value.map(call => (Text(server_name), call.id))
      :patch(name, patch) => patch.decisions.map(decision => (name, decision.id))
    })

    for (node, _), copies in deliveries.group_by(delivery => delivery) {
      most = if faults.duplicates == 0 { 2 } else if node == server_name { 4 } else { 6 }
      expect copies.size <= most
    }
  }
}

// Ann has taken the names A and B. Bob has given these commands without knowing, and has heard how
// they ended.
fn after_clash(lines: [Str]) -> World {
  var world = pair()
  for line in ["create A", "create B"] { world.say("ann", line) }
  for line in lines { world.say("bob", line) }
  world.settle()
  world
}

// What's printed as bob takes a step.
fn World.answer(edit self, line: Str) -> List<Text> {
  _ = @take_entries()
  @say("bob", line)
  @take_entries().flat_map(entry => entry.event.lines())
}

test "rejected work is listed by number, offline too, and outlives a crash" {
  var world = after_clash(["create A", "create B", "add B/y", "create C", "add A/x"])
  world.set_online("bob", each(false, true))
  if each(false, true) {
    world.stop("bob")
    expect world.answer("kept") == ["refused `kept`: the app isn't running"]
    world.restart("bob")
  }

  expect world.answer("kept") == [
    "kept bob#1 `create A`: there's already a project called A",
    "  kept with it: bob#5 `add A/x`",
    "kept bob#2 `create B`: there's already a project called B",
    "  kept with it: bob#3 `add B/y`",
  ]
}

test "a command that's accepted, refused on the spot or still pending isn't kept" {
  var world = after_clash(["create C", "add D/x"])
  world.say("bob", "create D")
  expect world.answer("kept") == ["nothing is kept"]
}

test "a discard forgets a command and those kept with it, for good, and nothing else" {
  var world = after_clash(["create A", "add A/x", "create B"])
  expect world.answer("discard 2") == ["refused `discard 2`: nothing is kept under that number"]
  expect world.answer("discard 1")
    == ["discarded bob#1 `create A`", "  discarded with it: bob#2 `add A/x`"]

  world.stop("bob")
  expect world.answer("discard 3") == ["refused `discard 3`: the app isn't running"]
  world.finish()
  expect world.answer("discard 1") == ["refused `discard 1`: nothing is kept under that number"]
  expect world.answer("kept") == ["kept bob#3 `create B`: there's already a project called B"]
}

// Bob sees ann give these commands.
fn World.ann_does(edit self, lines: [Str]) {
  for line in lines { @say("ann", line) }
  @settle()
}

test "a delete doesn't reach its task in a new project that has the old one's name" {
  var world = pair()
  world.ann_does(["create Old", "create Keep", "add Old/T"])
  world.set_online("bob", false)
  world.say("bob", "delete Old/T")
  world.ann_does(["move Old/T to Keep", "delete Old", "create Old", "move Keep/T to Old"])
  expect screen.rows(world.finish()) == ["Keep", "Old", "Old/T (unclaimed)"]
  expect world.answer("kept") == ["kept bob#1 `delete Old/T`: the task is now in Old"]
}

test "a retried delete is rejected if its task moves again" {
  var world = pair()
  world.ann_does(["create A", "create B", "add A/x"])
  for (line, move) in [("delete A/x", "move A/x to B"), ("retry 1", "move B/x to A")] {
    world.say("ann", move)
    world.say("bob", line)
    world.settle()
  }

  expect world.answer("kept") == ["kept bob#2 `delete B/x`: the task is now in A"]
  expect screen.rows(world.finish()) == ["A", "A/x (unclaimed)", "B"]
}

test "a retry queues the commands once, in one message, and redraws after its lines" {
  var world = after_clash(["create A", "add A/x", "assign A/x to bob"])
  world.ann_does(["delete A"])
  sent = world.network.sent
  expect world.answer("retry 1") == [
    "retries bob#1",
    "queued bob#4 `create A`, in place of bob#1",
    "queued bob#5 `add A/x`, in place of bob#2",
    "queued bob#6 `assign A/x to bob`, in place of bob#3",
    "  + A",
    "  + A/x (assigned to bob)",
  ]

  expect world.answer("retry 1") == ["refused `retry 1`: nothing is kept under that number"]
  expect world.network.sent == sent + 1
  expect screen.rows(world.finish()) == ["A", "A/x (assigned to bob)", "B"]
}

test "a retry that the screen refuses keeps all of it, and sends nothing" {
  var world = after_clash(["create A", "add A/x", "assign A/x to bob"])
  sent = world.network.sent
  listed = world.answer("kept")
  expect world.answer("retry 1") == ["retries bob#1"] + listed
  expect world.answer("kept") == listed and world.network.sent == sent
}

test "a retry isn't pointed at another project of the same name, and waits for its own" {
  var world = after_clash(["create A", "create B", "add A/x", "move A/x to B", "delete B/x"])
  world.ann_does(["delete A"])
  expect world.answer("retry 1")[3..5] == [
    "kept bob#4 `move A/x to B`: the project doesn't exist",
    "queued bob#8 `delete A/x`, in place of bob#5",
  ]

  // Now both the task and the project are missing.
  expect world.answer("retry 4")
    == ["retries bob#4", "kept bob#4 `move A/x to B`: the task doesn't exist"]
}

test "a client may crash after it saves a retry, and then has all of it, once" {
  var seen = Set<Bool>()
  for seed in 0..20 {
    var world = after_clash(["create A", "add A/x"])
    world.ann_does(["delete A"])
    world.rng = random.new(seed)
    world.at_risk((edit risky) => risky.say("bob", "retry 1"))
    seen.add(world.devices["bob"].client is :down(_))
    world.restart("bob")
    expect world.answer("kept") == ["nothing is kept"]
    expect screen.rows(world.finish()) == ["A", "A/x (unclaimed)", "B"]
    expect world.log().count(decision => decision.id.author == "bob") == 4
  }

  expect seen.size == 2
}

test "a new name that the screen refuses gives a new reason, and is forgotten" {
  var world = after_clash(["create A"])
  expect world.answer("retry 1 as B")
    == ["retries bob#1 as B", "kept bob#1 `create A`: there's already a project called B"]
  expect world.answer("kept") == ["kept bob#1 `create A`: there's already a project called B"]
  expect world.answer("retry 1")
    == ["retries bob#1", "kept bob#1 `create A`: there's already a project called A"]
}

test "a project that took another's place may be rejected and replaced in its turn" {
  var world = after_clash(["create A", "create B", "add A/x", "move A/x to B"])
  world.say("bob", "retry 1 as Home")
  world.say("ann", "create C")
  world.say("bob", "create C")
  sent = world.network.sent
  expect world.answer("retry 2 into C") == ["retries bob#2 into C"]
  expect world.network.sent == sent

  world.settle()
  expect world.answer("retry 4")[1] == "kept bob#4 `move A/x to B`: the project doesn't exist"
  world.say("bob", "retry 7 into A")
  expect world.answer("retry 4")[1] == "queued bob#8 `move Home/x to A`, in place of bob#4"
}

test "a delete stays kept if its project went into one of its user's own, even one that's remade" {
  var world = after_clash(["create A", "delete A"])
  world.say("ann", "create C")
  world.say("bob", "create C")
  stays_kept = "kept bob#2 `delete A`: the project doesn't exist"
  expect world.answer("retry 1 into C")[1..] == [stays_kept]

  world.settle()
  world.say("bob", "retry 3 as D")
  world.stop("bob")
  world.restart("bob")
  expect world.answer("retry 2")[1..] == [stays_kept]
  expect screen.rows(world.finish()) == ["A", "B", "C", "D"]
}

fn World.unsent(self) -> List<Int> {
  :up(running) = @devices["bob"].client else panic("bob isn't running")
  running.saved.unsent.keys()
}

test "a command is unsent, through any crash, until a message with it leaves its client" {
  var world = pair(Faults { loss: each(0, 99) })
  world.say("bob", "create A")
  world.set_online("bob", false)
  world.say("bob", "create B")
  world.wait(250)
  expect world.unsent() == [2]

  // A client that comes online while it's down sends nothing until its next heartbeat.
  world.stop("bob")
  world.set_online("bob", true)
  world.restart("bob")
  world.say("bob", "create C")
  expect world.unsent() == [2]
  world.wait(50)
  expect world.unsent().is_empty()
}

// What may happen between sending a command and trying to cancel it.
table Mishap  | steps: Str {
  nothing     | ""
  dropped_out | "offline bob"
  unheard     | "offline bob\nwait 250"
  restarted   | "offline bob\ncrash bob\nrestart bob"
  server_down | "crash server\nwait 250"
}

test "a command that has been sent can't be cancelled, and is decided as usual" {
  var world = pair(Faults { loss: each(0, 99) })
  if each(false, true) {
    world.say("bob", "create A")
  } else {
    world.set_online("bob", false)
    world.say("bob", "create A")
    world.set_online("bob", true)
  }

  for step in script.parse("clients bob\n{each(Mishap.all).steps}").steps {
    step.perform(edit world)
  }

  expect world.answer("cancel 1") == ["refused `cancel 1`: that command has already been sent"]
  expect screen.rows(world.finish()) == ["A"]
  expect world.answer("kept") == ["nothing is kept"]
}

test "a retried command that has been sent can't be cancelled" {
  var world = after_clash(["create A"])
  world.say("bob", "retry 1 as C")
  expect world.answer("cancel 2") == ["refused `cancel 2`: that command has already been sent"]
}

test "an unsent command can be cancelled online, and takes with it dependents that were sent" {
  var world = pair(Faults { jitter: each(0, 200), duplicates: 50 }, each(0..5))
  world.set_online("bob", false)
  world.say("bob", "create A")
  world.stop("bob")
  world.set_online("bob", true)
  world.restart("bob")
  for line in ["add A/x", "create B"] { world.say("bob", line) }

  sent = world.network.sent
  expect world.answer("cancel 1") == [
    "cancelled bob#1 `create A`",
    "  cancelled with it: bob#2 `add A/x`",
    "  - A",
    "  - A/x (unclaimed)",
  ]

  expect world.network.sent == sent
  expect screen.rows(world.finish()) == ["B"]
  expect world.log().map(decision => decision.verdict is :withdrawn) == [true, true, false]
}

test "a command whose client crashed before sending it can be cancelled, with no risk of a crash" {
  var world = pair(Faults { crashes: 99 })
  world.say("bob", "create A")
  world.restart("bob")
  expect world.answer("cancel 1") == ["cancelled bob#1 `create A`", "  - A"]
  expect screen.rows(world.finish()).is_empty()
}

test "a cancelled command isn't reported again when what it was built on is rejected" {
  var world = pair()
  world.say("ann", "create A")
  world.say("bob", "create A")
  world.set_online("bob", false)
  for line in ["add A/x", "add A/y", "cancel 2"] { world.say("bob", line) }
  _ = world.take_entries()
  world.finish()
  expect world.transcript().filter(row => row.contains("bob#2")) == ["10 server withdraws bob#2"]
  expect world.answer("kept") == [
    "kept bob#1 `create A`: there's already a project called A",
    "  kept with it: bob#3 `add A/y`",
    "kept bob#2 `add A/x`: it was cancelled",
  ]
}
