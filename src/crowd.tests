// Whole runs, with several users at once, compared with the model.
import ./model { Model }
import ./network { Faults }
import ./script

// A step on kept work has to be followed before any more time passes, as it's judged by its
// client's version.
fn Model.follow(edit self, edit run: World) {
  for entry in run.take_entries() {
    @observe(entry, match run.devices.get(entry.node)?.client {
      some(:up(running)) => running.saved.version
      some(:down(disk)) => disk.version
      none => run.log().size
    })
  }

  for name, device in run.devices {
    if device.client is :up(running) {
      @check_screen(name, running.saved.version)
      @check_kept(name, running.list_kept())
    }
  }
}

fn Model.follow_to_the_end(edit self, edit run: World) {
  run.finish()
  @follow(edit run)
  @check_finished()
  for name, _ in run.devices { @check_screen(name, run.log().size) }
}

type Who = ann | bob | server
type Move = commands(Burst) | cancel(u8) | deliver_one | crash(Who) | restart(Who) | settle
type Burst = Int where 1 <= it <= 6

test "any mix of faults and moves agrees with the model" (
  moves: List<Move>,
  faults: Faults,
  retries: Percent,
  seed: Int,
) {
  set_time_limit(120s)
  var users = Crowd(3, seed, retries), run = World(users.names, faults, seed), model = Model()
  for move in moves {
    match move {
      :commands(count) => for _ in 0..count {
        users.step(edit run)
        model.follow(edit run)
      }
      :cancel(choice) => for name in users.names {
        run.act(name, :cancel(model.pick_pending(name, choice)))
      }
      :deliver_one => _ = run.step(run.now + 1000)
      :crash(who) => run.stop(who.name)
      :restart(who) => run.restart(who.name)
      :settle => run.settle()
    }

    model.follow(edit run)
  }

  model.follow_to_the_end(edit run)
}

// What a user may do to one task, or to their client, in a turn.
table Turn        | steps: Str {
  take_it         | "_: assign P/T to _"
  do_it           | "_: assign P/T to _\n_: finish P/T"
  delete          | "_: delete P/T"
  do_and_delete   | "_: assign P/T to _\n_: finish P/T\n_: delete P/T"
  move_and_delete | "_: move P/T to Q\n_: delete Q/T"
  add_again       | "_: add P/T"
  drop_out        | "offline _"
  come_back       | "online _"
  crash           | "crash _\nrestart _"
}

// A crowd spreads itself over many tasks, so it seldom has two people finish the same one.
test "any race to finish and delete one task agrees with the model" (
  turns: List<(u8, Turn, u8)>,
  faults: Faults,
  seed: Int,
) {
  set_time_limit(120s)
  names = ["ann", "bob", "cy"]
  var source = "clients ann bob cy\nann: create P\nann: create Q\nann: add P/T\nsettle\n"
  for (who, turn, pause) in turns {
    source.add("{turn.steps.replace("_", names[who % 3])}\nwait {pause}\n")
  }

  story = script.parse(source)
  var run = World(story.clients, faults, seed), model = Model()
  for step in story.steps {
    step.perform(edit run)
    model.follow(edit run)
  }

  model.follow_to_the_end(edit run)
}

// What bob may do in a turn. `#` is the number of something that's kept, and `_` is a project.
table Recovery | steps: Str {
  build        | "bob: create _\nbob: add _/T\nbob: assign _/T to bob\nbob: add _/U\nbob: finish _/T"
  clash        | "ann: create _\nbob: create _\nbob: add _/T\nbob: move P/U to _\nbob: delete _/U"
  cross        | "bob: move A/T to _\nbob: assign _/T to bob\nbob: release _/T"
  clear        | "bob: delete _/T\nbob: delete _/U\nbob: delete _"
  ann_adds     | "ann: create _\nann: add _/T\nann: add P/U"
  ann_finishes | "ann: assign P/U to ann\nann: finish P/U"
  ann_clears   | "ann: delete _/T\nann: delete _"
  retry        | "bob: retry #"
  rename       | "bob: retry # as _"
  merge        | "bob: retry # into _"
  discard      | "bob: kept\nbob: discard #"
  drop_out     | "offline bob"
  come_back    | "online bob\nsettle"
  crash        | "crash bob\nbob: retry #\nrestart bob"
}

// A crowd seldom builds much on a project that's rejected, so its retries are mostly of one
// command.
test "any retries of work that's built on clashing names agree with the model" (
  turns: List<(Recovery, u8, u8)>,
  faults: Faults,
  seed: Int,
) {
  set_time_limit(120s)
  var run = World(["ann", "bob"], faults, seed), model = Model()
  model.play(edit run, "ann: create P\nann: add P/U\nsettle\noffline bob\nann: create A")
  model.play(edit run, "ann: create B\nbob: create A\nbob: create B\nbob: add A/T")
  model.play(
    edit run,
    "bob: move P/U to A\nbob: move A/T to B\nbob: delete A/U\nonline bob\nsettle",
  )
  for (turn, choice, pause) in turns {
    model.take_turn(edit run, turn, choice)
    model.play(edit run, "wait {pause}")
  }

  model.follow_to_the_end(edit run)
}

// The number of one of the user's pending commands or, now and then, any number.
fn Model.pick_pending(self, name: Str, choice: u8) -> Int {
  numbers = @pending(name).map(call => call.id.number) + [Int(choice) + 1]
  numbers[Int(choice) % numbers.size]
}

// What may happen to bob's connection in a turn.
table Link | steps: Str {
  same     | ""
  off      | "offline bob"
  on       | "online bob"
  blip     | "online bob\noffline bob"
  quiet_on | "crash bob\nonline bob\nrestart bob"
}

test "any cancels, among retries and whether or not it's too late, agree with the model" (
  turns: List<(Recovery, Link, u8, u8)>,
  faults: Faults,
  seed: Int,
) {
  set_time_limit(120s)
  var run = World(["ann", "bob"], faults, seed), model = Model()
  model.play(edit run, "ann: create P\nann: add P/U\nsettle\noffline bob\nann: create B")
  model.play(edit run, "bob: create A\nbob: create B\nbob: add A/T\nbob: move A/T to B")
  for (turn, link, choice, pause) in turns {
    model.take_turn(edit run, turn, choice)
    model.play(edit run, link.steps)
    model.play(edit run, "bob: cancel {model.pick_pending("bob", choice)}\nwait {pause}")
  }

  model.follow_to_the_end(edit run)
}

// How bob replaces the `create` whose number is `#`. `_` is a new name.
table Replacement | steps: Str {
  plainly         | "bob: retry #"
  renamed         | "bob: retry # as _"
  merged          | "bob: create _\nbob: retry # into _"
}

test "a project's delete follows any chain of replacements, unless one of them was by `into`" (
  chain: List<(Replacement, Bool)>,
  is_kept_apart: Bool,
) {
  var run = World(["ann", "bob"], Faults {}, 1), model = Model(), creation = 1
  model.play(edit run, "offline bob\nbob: create P\nbob: delete P")
  if is_kept_apart { model.play(edit run, "bob: cancel 2") }
  for at, (replacement, has_crash) in chain {
    steps = replacement.steps.replace("#", "{creation}").replace("_", "P{at}")
    model.play(edit run, "bob: cancel {creation}")
    creation = model.next_number("bob")
    model.play(edit run, steps)
    if has_crash { model.play(edit run, "crash bob\nrestart bob") }
  }

  for work in model.kept_by("bob") { model.play(edit run, "bob: retry {work.call.id.number}") }

  model.follow_to_the_end(edit run)
  expect run.finish().projects.is_empty() == chain.all(link => link.0 is not :merged)
}

// What a user may do in a turn, with one task that's in P or Q. `_` is the user.
table Tug   | steps: Str {
  move_away | "_: move P/T to Q"
  move_back | "_: move Q/T to P"
  delete    | "_: delete P/T\n_: delete Q/T"
  undo_move | "offline _\n_: move P/T to Q\n_: delete Q/T\n_: cancel NEXT"
  remake    | "_: move P/T to Q\n_: delete P\n_: create P\n_: move Q/T to P"
  take_it   | "_: assign P/T to _\n_: assign Q/T to _"
  add_again | "_: add P/T"
  retry     | "_: retry KEPT"
  drop_out  | "offline _"
  come_back | "online _\nsettle"
  crash     | "crash _\nrestart _"
}

test "any race to move and delete one task agrees with the model" (
  turns: List<(Bool, Tug, u8)>,
  faults: Faults,
  seed: Int,
) {
  set_time_limit(120s)
  var run = World(["ann", "bob"], faults, seed), model = Model()
  model.play(edit run, "ann: create P\nann: create Q\nann: add P/T\nsettle\noffline ann")
  for (is_ann, turn, pause) in turns {
    name = if is_ann { "ann" } else { "bob" }
    next = model.next_number(name)
    kept = model.kept_by(name).last()?.call.id.number else next
    steps = turn.steps.replace("NEXT", "{next}").replace("KEPT", "{kept}").replace("_", name)
    model.play(edit run, "{steps}\nwait {pause}")
  }

  model.follow_to_the_end(edit run)
}

fn Model.take_turn(edit self, edit run: World, turn: Recovery, choice: u8) {
  numbers = @kept_by("bob").map(work => work.call.id.number) + [Int(choice) + 1]
  steps = turn.steps.replace("#", "{numbers[Int(choice / 4) % numbers.size]}")
  @play(edit run, steps.replace("_", ["A", "B", "C", "P"][choice % 4]))
}

// Takes the steps with no time between them.
fn Model.play(edit self, edit run: World, steps: Str) {
  for step in script.parse("clients ann bob\n{steps}").steps {
    if step is :act(name, action) { run.act(name, action) } else { step.perform(edit run) }
    @follow(edit run)
  }
}

test "long runs agree with the model" {
  seed = each(0..5)
  faults = each(
    Faults {},
    Faults { loss: 20, duplicates: 10, jitter: 80, crashes: 2 },
    Faults { duplicates: 90, jitter: 500 },
    Faults { loss: 50, duplicates: 30, jitter: 30, crashes: 15 },
  )

  var users = Crowd(4, seed, each(0, 30)), run = World(users.names, faults, seed), model = Model()
  for _ in 0..400 {
    users.step(edit run)
    model.follow(edit run)
  }

  model.follow_to_the_end(edit run)

  // The run would show little if it had no conflicts.
  expect run.log().any(decision => decision.verdict is :rejected(_))
  expect run.log().any(decision => decision.verdict is :withdrawn)
}

test "a step that falls to a crashed client gives no command" {
  var users = Crowd(1, 1), run = World(users.names, Faults {}, 1)
  run.stop("ann")
  for _ in 0..50 { users.step(edit run) }
  expect not run.take_entries().any(entry => entry.event is :queued(_) | :refused(_, _))
}
