// Scenes in which bob cancels a command, or is too late to.
import ./network { Faults }
import ./scenes { after_clash, answer, pair, say, transcript }
import ./screen
import ./script
import ./world { World }

// The numbers of bob's commands that no message has had.
fn unsent(world: World) -> List<Int> {
  :up(running) = world.devices["bob"].client else panic("bob isn't running")
  running.saved.unsent.keys()
}

test "a command is unsent, through any crash, until a message with it leaves its client" {
  var world = pair(Faults { loss: each(0, 99) })
  say(edit world, "bob", "create A")
  world.set_online("bob", false)
  say(edit world, "bob", "create B")
  world.wait(250)
  expect unsent(world) == [2]

  // A client that comes online while it's down sends nothing until its next heartbeat.
  world.stop("bob")
  world.set_online("bob", true)
  world.restart("bob")
  say(edit world, "bob", "create C")
  expect unsent(world) == [2]
  world.wait(50)
  expect unsent(world).is_empty()
}

// What may happen between sending a command and trying to cancel it.
table Mishap  | steps: Str {
  nothing     | ""
  dropped_out | "offline bob"
  unheard     | "offline bob\nwait 250"
  restarted   | "offline bob\ncrash bob\nrestart bob"
  server_down | "crash server\nwait 250"
}

test "a command that has been sent can't be cancelled, and is decided as usual" {
  var world = pair(Faults { loss: each(0, 99) })
  if each(false, true) {
    say(edit world, "bob", "create A")
  } else {
    world.set_online("bob", false)
    say(edit world, "bob", "create A")
    world.set_online("bob", true)
  }

  for step in script.parse("clients bob\n{each(Mishap.all).steps}").steps {
    step.perform(edit world)
  }

  expect answer(edit world, "cancel 1")
    == ["refused `cancel 1`: that command has already been sent"]
  expect screen.rows(world.finish()) == ["A"]
  expect answer(edit world, "kept") == ["nothing is kept"]
}

test "a retried command that has been sent can't be cancelled" {
  var world = after_clash(["create A"])
  say(edit world, "bob", "retry 1 as C")
  expect answer(edit world, "cancel 2")
    == ["refused `cancel 2`: that command has already been sent"]
}

test "an unsent command can be cancelled online, and takes with it dependents that were sent" {
  var world = pair(Faults { jitter: each(0, 200), duplicates: 50 }, each(0..5))
  world.set_online("bob", false)
  say(edit world, "bob", "create A")
  world.stop("bob")
  world.set_online("bob", true)
  world.restart("bob")
  for line in ["add A/x", "create B"] { say(edit world, "bob", line) }

  sent = world.network.sent
  expect answer(edit world, "cancel 1") == [
    "cancelled bob#1 `create A`",
    "  cancelled with it: bob#2 `add A/x`",
    "  - A",
    "  - A/x (unclaimed)",
  ]

  expect world.network.sent == sent
  expect screen.rows(world.finish()) == ["B"]
  expect world.log().map(decision => decision.verdict is :withdrawn) == [true, true, false]
}

test "a command whose client crashed before sending it can be cancelled, with no risk of a crash" {
  var world = pair(Faults { crashes: 99 })
  say(edit world, "bob", "create A")
  world.restart("bob")
  expect answer(edit world, "cancel 1") == ["cancelled bob#1 `create A`", "  - A"]
  expect screen.rows(world.finish()).is_empty()
}

test "a cancelled command isn't reported again when what it was built on is rejected" {
  var world = pair()
  say(edit world, "ann", "create A")
  say(edit world, "bob", "create A")
  world.set_online("bob", false)
  for line in ["add A/x", "add A/y", "cancel 2"] { say(edit world, "bob", line) }
  _ = world.take_entries()
  world.finish()
  expect transcript(edit world).filter(row => row.contains("bob#2"))
    == ["10 server withdraws bob#2"]
  expect answer(edit world, "kept") == [
    "kept bob#1 `create A`: there's already a project called A",
    "  kept with it: bob#3 `add A/y`",
    "kept bob#2 `add A/x`: it was cancelled",
  ]
}
