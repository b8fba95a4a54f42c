// Whole runs, with several users at once, compared with the model.
import ./model { Model }
import ./network { Faults }

fn Model.follow(edit self, edit run: World) {
  for entry in run.take_entries() { @observe(entry) }
  for name, device in run.devices {
    if device.client is :up(running) { @check_screen(name, running.saved.version) }
  }
}

fn Model.follow_to_the_end(edit self, edit run: World) {
  run.finish()
  @follow(edit run)
  @check_finished()
  for name, _ in run.devices { @check_screen(name, run.log().size) }
}

type Who = ann | bob | server
type Move = commands(Burst) | deliver_one | crash(Who) | restart(Who) | settle
type Burst = Int where 1 <= it <= 6

test "any mix of faults and moves agrees with the model" (
  moves: List<Move>,
  faults: Faults,
  seed: Int,
) {
  var users = Crowd(3, seed), run = World(users.names, faults, seed), model = Model()
  for move in moves {
    match move {
      :commands(count) => for _ in 0..count { users.step(edit run) }
      :deliver_one => _ = run.step(run.now + 1000)
      :crash(who) => run.stop(who.name)
      :restart(who) => run.restart(who.name)
      :settle => run.settle()
    }

    model.follow(edit run)
  }

  model.follow_to_the_end(edit run)
}

test "long runs agree with the model" {
  seed = each(0..5)
  faults = each(
    Faults {},
    Faults { loss: 20, duplicates: 10, jitter: 80, crashes: 2 },
    Faults { duplicates: 90, jitter: 500 },
    Faults { loss: 50, duplicates: 30, jitter: 30, crashes: 15 },
  )

  var users = Crowd(4, seed), run = World(users.names, faults, seed), model = Model()
  for _ in 0..400 {
    users.step(edit run)
    model.follow(edit run)
  }

  model.follow_to_the_end(edit run)

  // The run would show little if it had no conflicts.
  expect run.log().any(decision => decision.verdict is :rejected(_))
  expect run.log().any(decision => decision.verdict is :withdrawn)
}

test "a step that falls to a crashed client gives no command" {
  var users = Crowd(1, 1), run = World(users.names, Faults {}, 1)
  run.stop("ann")
  for _ in 0..50 { users.step(edit run) }
  expect not run.take_entries().any(entry => entry.event is :queued(_) | :refused(_, _))
}
