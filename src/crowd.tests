// Whole runs of made-up users, compared with the model.
import ./checked_run { CheckedRun }
import ./network { Faults }

type Who = ann | bob | server
type Move = commands(Burst) | cancel(u8) | deliver_one | crash(Who) | restart(Who) | settle
type Burst = Int where 1 <= it <= 6

test "any mix of faults and moves agrees with the model" (
  moves: List<Move>,
  faults: Faults,
  retries: Percent,
  seed: Int,
) {
  set_time_limit(120s)
  var users = Crowd(3, seed, retries), run = CheckedRun(users.names, faults, seed)
  for move in moves {
    match move {
      :commands(count) => for _ in 0..count {
        users.step(edit run.world)
        run.check()
      }
      :cancel(choice) => for name in users.names {
        run.world.act(name, :cancel(run.pick_pending(name, choice)))
      }
      :deliver_one => _ = run.world.step(run.world.now + 1000)
      :crash(who) => run.world.stop(who.name)
      :restart(who) => run.world.restart(who.name)
      :settle => run.world.settle()
    }

    run.check()
  }

  run.finish()
}

test "long runs agree with the model" {
  seed = each(0..5)
  faults = each(
    Faults {},
    Faults { loss: 20, duplicates: 10, jitter: 80, crashes: 2 },
    Faults { duplicates: 90, jitter: 500 },
    Faults { loss: 50, duplicates: 30, jitter: 30, crashes: 15 },
  )

  var users = Crowd(4, seed, each(0, 30)), run = CheckedRun(users.names, faults, seed)
  for _ in 0..400 {
    users.step(edit run.world)
    run.check()
  }

  run.finish()

  // The run would show little if it had no conflicts.
  expect run.world.log().any(decision => decision.verdict is :rejected(_))
  expect run.world.log().any(decision => decision.verdict is :withdrawn)
}

test "a step that falls to a crashed client gives no command" {
  var users = Crowd(1, 1), run = World(users.names, Faults {}, 1)
  run.stop("ann")
  for _ in 0..50 { users.step(edit run) }
  expect not run.take_entries().any(entry => entry.event is :queued(_) | :refused(_, _))
}
