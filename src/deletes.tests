// Scenes in which a delete comes late, or is retried.
import ./scenes { after_clash, ann_does, answer, pair, say }
import ./screen

test "a delete doesn't reach its task in a new project that has the old one's name" {
  var world = pair()
  ann_does(edit world, ["create Old", "create Keep", "add Old/T"])
  world.set_online("bob", false)
  say(edit world, "bob", "delete Old/T")
  ann_does(edit world, ["move Old/T to Keep", "delete Old", "create Old", "move Keep/T to Old"])
  expect screen.rows(world.finish()) == ["Keep", "Old", "Old/T (unclaimed)"]
  expect answer(edit world, "kept") == ["kept bob#1 `delete Old/T`: the task is now in Old"]
}

test "a retried delete is rejected if its task moves again" {
  var world = pair()
  ann_does(edit world, ["create A", "create B", "add A/x"])
  for (line, move) in [("delete A/x", "move A/x to B"), ("retry 1", "move B/x to A")] {
    say(edit world, "ann", move)
    say(edit world, "bob", line)
    world.settle()
  }

  expect answer(edit world, "kept") == ["kept bob#2 `delete B/x`: the task is now in A"]
  expect screen.rows(world.finish()) == ["A", "A/x (unclaimed)", "B"]
}

test "a delete stays kept if its project went into one of its user's own, even one that's remade" {
  var world = after_clash(["create A", "delete A"])
  say(edit world, "ann", "create C")
  say(edit world, "bob", "create C")
  stays_kept = "kept bob#2 `delete A`: the project doesn't exist"
  expect answer(edit world, "retry 1 into C")[1..] == [stays_kept]

  world.settle()
  say(edit world, "bob", "retry 3 as D")
  world.stop("bob")
  world.restart("bob")
  expect answer(edit world, "retry 2")[1..] == [stays_kept]
  expect screen.rows(world.finish()) == ["A", "B", "C", "D"]
}
