// Helpers for tests that play out a scene between ann and bob.
import ./actions
import ./network { Faults }
import ./world { World }

// A world with ann and bob in it.
pub fn pair(faults: Faults = Faults {}, seed: Int = 0) -> World {
  World(["ann", "bob"], faults, seed)
}

// Ann has taken the names A and B. Bob has given these commands without knowing, and has heard how
// they ended.
pub fn after_clash(lines: [Str]) -> World {
  var world = pair()
  for line in ["create A", "create B"] { say(edit world, "ann", line) }
  for line in lines { say(edit world, "bob", line) }
  world.settle()
  world
}

// A user types a line, which takes no time.
pub fn say(edit world: World, name: Str, line: Str) {
  world.act(name, actions.parse(line.words().list()) else panic("not an action"))
}

// Bob sees ann give these commands.
pub fn ann_does(edit world: World, lines: [Str]) {
  for line in lines { say(edit world, "ann", line) }
  world.settle()
}

// What's printed as bob takes a step.
pub fn answer(edit world: World, line: Str) -> List<Text> {
  _ = world.take_entries()
  say(edit world, "bob", line)
  world.take_entries().flat_map(entry => entry.event.lines())
}

// What has been printed since the last look.
pub fn transcript(edit world: World) -> List<Text> {
  world.take_entries()
    .flat_map(entry => entry.event.lines().map(line => "{entry.time} {entry.node} {line}"))
}
