// Scenes in which rejected work is kept, and then listed, discarded or retried.
import ./scenes { after_clash, ann_does, answer, pair, say, transcript }
import ./screen

test "a command on a task that was moved into a rejected project is withdrawn with it" {
  line = each("delete Launch/Docs", "assign Launch/Docs to bob", "move Launch/Docs to Hiring")
  var world = pair()
  for setup in ["create Office", "create Hiring", "add Office/Docs"] {
    say(edit world, "ann", setup)
  }

  world.settle()
  say(edit world, "ann", "create Launch")
  say(edit world, "bob", "create Launch")
  say(edit world, "bob", "move Office/Docs to Launch")
  say(edit world, "bob", line)
  expect screen.rows(world.finish()) == ["Hiring", "Launch", "Office", "Office/Docs (unclaimed)"]
  expect transcript(edit world).filter(row => row.starts_with("40 bob") and row.contains("#")) == [
    "40 bob REJECTED bob#1 `create Launch`: there's already a project called Launch",
    "40 bob   withdrawn with it: bob#2 `move Office/Docs to Launch`",
    "40 bob   withdrawn with it: bob#3 `{line}`",
  ]
}

test "rejected work is listed by number, offline too, and outlives a crash" {
  var world = after_clash(["create A", "create B", "add B/y", "create C", "add A/x"])
  world.set_online("bob", each(false, true))
  if each(false, true) {
    world.stop("bob")
    expect answer(edit world, "kept") == ["refused `kept`: the app isn't running"]
    world.restart("bob")
  }

  expect answer(edit world, "kept") == [
    "kept bob#1 `create A`: there's already a project called A",
    "  kept with it: bob#5 `add A/x`",
    "kept bob#2 `create B`: there's already a project called B",
    "  kept with it: bob#3 `add B/y`",
  ]
}

test "a command that's accepted, refused on the spot or still pending isn't kept" {
  var world = after_clash(["create C", "add D/x"])
  say(edit world, "bob", "create D")
  expect answer(edit world, "kept") == ["nothing is kept"]
}

test "a discard forgets a command and those kept with it, for good, and nothing else" {
  var world = after_clash(["create A", "add A/x", "create B"])
  expect answer(edit world, "discard 2")
    == ["refused `discard 2`: nothing is kept under that number"]
  expect answer(edit world, "discard 1")
    == ["discarded bob#1 `create A`", "  discarded with it: bob#2 `add A/x`"]

  world.stop("bob")
  expect answer(edit world, "discard 3") == ["refused `discard 3`: the app isn't running"]
  world.finish()
  expect answer(edit world, "discard 1")
    == ["refused `discard 1`: nothing is kept under that number"]
  expect answer(edit world, "kept") == ["kept bob#3 `create B`: there's already a project called B"]
}

test "a retry queues the commands once, in one message, and redraws after its lines" {
  var world = after_clash(["create A", "add A/x", "assign A/x to bob"])
  ann_does(edit world, ["delete A"])
  sent = world.network.sent
  expect answer(edit world, "retry 1") == [
    "retries bob#1",
    "queued bob#4 `create A`, in place of bob#1",
    "queued bob#5 `add A/x`, in place of bob#2",
    "queued bob#6 `assign A/x to bob`, in place of bob#3",
    "  + A",
    "  + A/x (assigned to bob)",
  ]

  expect answer(edit world, "retry 1") == ["refused `retry 1`: nothing is kept under that number"]
  expect world.network.sent == sent + 1
  expect screen.rows(world.finish()) == ["A", "A/x (assigned to bob)", "B"]
}

test "a retry that the screen refuses keeps all of it, and sends nothing" {
  var world = after_clash(["create A", "add A/x", "assign A/x to bob"])
  sent = world.network.sent
  listed = answer(edit world, "kept")
  expect answer(edit world, "retry 1") == ["retries bob#1"] + listed
  expect answer(edit world, "kept") == listed and world.network.sent == sent
}

test "a retry isn't pointed at another project of the same name, and waits for its own" {
  var world = after_clash(["create A", "create B", "add A/x", "move A/x to B", "delete B/x"])
  ann_does(edit world, ["delete A"])
  expect answer(edit world, "retry 1")[3..5] == [
    "kept bob#4 `move A/x to B`: the project doesn't exist",
    "queued bob#8 `delete A/x`, in place of bob#5",
  ]

  // Now both the task and the project are missing.
  expect answer(edit world, "retry 4")
    == ["retries bob#4", "kept bob#4 `move A/x to B`: the task doesn't exist"]
}

test "a new name that the screen refuses gives a new reason, and is forgotten" {
  var world = after_clash(["create A"])
  expect answer(edit world, "retry 1 as B")
    == ["retries bob#1 as B", "kept bob#1 `create A`: there's already a project called B"]
  expect answer(edit world, "kept") == ["kept bob#1 `create A`: there's already a project called B"]
  expect answer(edit world, "retry 1")
    == ["retries bob#1", "kept bob#1 `create A`: there's already a project called A"]
}

test "a project that took another's place may be rejected and replaced in its turn" {
  var world = after_clash(["create A", "create B", "add A/x", "move A/x to B"])
  say(edit world, "bob", "retry 1 as Home")
  say(edit world, "ann", "create C")
  say(edit world, "bob", "create C")
  sent = world.network.sent
  expect answer(edit world, "retry 2 into C") == ["retries bob#2 into C"]
  expect world.network.sent == sent

  world.settle()
  expect answer(edit world, "retry 4")[1] == "kept bob#4 `move A/x to B`: the project doesn't exist"
  say(edit world, "bob", "retry 7 into A")
  expect answer(edit world, "retry 4")[1] == "queued bob#8 `move Home/x to A`, in place of bob#4"
}
