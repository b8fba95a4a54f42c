// Scripted races, in any order and with any faults, compared with the model. They reach the corners
// that a crowd seldom does, since it spreads itself over many tasks and builds little on any.
import ./checked_run { CheckedRun }
import ./network { Faults }
import ./script

// What a user may do to one task, or to their client, in a race to finish and delete it.
type FinishTurn =
  | take_it
  | do_it
  | delete
  | do_and_delete
  | move_and_delete
  | add_again
  | drop_out
  | come_back
  | crash

fn FinishTurn.steps(self, user: Str) -> Text {
  match self {
    :take_it => "{user}: assign P/T to {user}"
    :do_it => "{user}: assign P/T to {user}\n{user}: finish P/T"
    :delete => "{user}: delete P/T"
    :do_and_delete => "{user}: assign P/T to {user}\n{user}: finish P/T\n{user}: delete P/T"
    :move_and_delete => "{user}: move P/T to Q\n{user}: delete Q/T"
    :add_again => "{user}: add P/T"
    :drop_out => "offline {user}"
    :come_back => "online {user}"
    :crash => "crash {user}\nrestart {user}"
  }
}

test "any race to finish and delete one task agrees with the model" (
  turns: List<(u8, FinishTurn, u8)>,
  faults: Faults,
  seed: Int,
) {
  set_time_limit(120s)
  names = ["ann", "bob", "cy"]
  var source = "clients ann bob cy\nann: create P\nann: create Q\nann: add P/T\nsettle\n"
  for (who, turn, pause) in turns { source.add("{turn.steps(names[who % 3])}\nwait {pause}\n") }

  story = script.parse(source)
  var run = CheckedRun(story.clients, faults, seed)
  for step in story.steps {
    step.perform(edit run.world)
    run.check()
  }

  run.finish()
}

// What a user may do in a race to move and delete one task, which is in P or Q.
type MoveTurn =
  | move_away
  | move_back
  | delete
  | undo_move
  | remake
  | take_it
  | add_again
  | retry
  | drop_out
  | come_back
  | crash

// `next` is the number that the user's next command will have, and `kept` is one to retry.
fn MoveTurn.steps(self, user: Str, next: Int, kept: Int) -> Text {
  match self {
    :move_away => "{user}: move P/T to Q"
    :move_back => "{user}: move Q/T to P"
    :delete => "{user}: delete P/T\n{user}: delete Q/T"
    :undo_move => "offline {user}\n{user}: move P/T to Q\n{user}: delete Q/T\n{user}: cancel {next}"
    :remake => "{user}: move P/T to Q\n{user}: delete P\n{user}: create P\n{user}: move Q/T to P"
    :take_it => "{user}: assign P/T to {user}\n{user}: assign Q/T to {user}"
    :add_again => "{user}: add P/T"
    :retry => "{user}: retry {kept}"
    :drop_out => "offline {user}"
    :come_back => "online {user}\nsettle"
    :crash => "crash {user}\nrestart {user}"
  }
}

test "any race to move and delete one task agrees with the model" (
  turns: List<(Bool, MoveTurn, u8)>,
  faults: Faults,
  seed: Int,
) {
  set_time_limit(120s)
  var run = CheckedRun(["ann", "bob"], faults, seed)
  run.play("ann: create P\nann: create Q\nann: add P/T\nsettle\noffline ann")
  for (is_ann, turn, pause) in turns {
    user = if is_ann { "ann" } else { "bob" }
    next = run.model.next_number(user)
    kept = run.model.kept_by(user).last()?.call.id.number else next
    run.play("{turn.steps(user, next, kept)}\nwait {pause}")
  }

  run.finish()
}

// What may happen in a turn, as bob builds on names that clash with ann's and recovers his work.
type RecoveryTurn =
  | build
  | clash
  | cross
  | clear
  | ann_adds
  | ann_finishes
  | ann_clears
  | retry
  | rename
  | merge
  | discard
  | drop_out
  | come_back
  | crash

// `kept` is the number that bob retries or discards.
fn RecoveryTurn.steps(self, project: Str, kept: Int) -> Text {
  task = "{project}/T"
  other_task = "{project}/U"
  match self {
    :build => "bob: create {project}\nbob: add {task}\nbob: assign {task} to bob\n"
      + "bob: add {other_task}\nbob: finish {task}"
    :clash => "ann: create {project}\nbob: create {project}\nbob: add {task}\n"
      + "bob: move P/U to {project}\nbob: delete {other_task}"
    :cross => "bob: move A/T to {project}\nbob: assign {task} to bob\nbob: release {task}"
    :clear => "bob: delete {task}\nbob: delete {other_task}\nbob: delete {project}"
    :ann_adds => "ann: create {project}\nann: add {task}\nann: add P/U"
    :ann_finishes => "ann: assign P/U to ann\nann: finish P/U"
    :ann_clears => "ann: delete {task}\nann: delete {project}"
    :retry => "bob: retry {kept}"
    :rename => "bob: retry {kept} as {project}"
    :merge => "bob: retry {kept} into {project}"
    :discard => "bob: kept\nbob: discard {kept}"
    :drop_out => "offline bob"
    :come_back => "online bob\nsettle"
    :crash => "crash bob\nbob: retry {kept}\nrestart bob"
  }
}

// `choice` picks the project, and some of bob's kept work or, now and then, any number.
fn take_turn(edit run: CheckedRun, turn: RecoveryTurn, choice: u8) {
  numbers = run.model.kept_by("bob").map(work => work.call.id.number) + [Int(choice) + 1]
  run.play(turn.steps(["A", "B", "C", "P"][choice % 4], numbers[Int(choice / 4) % numbers.size]))
}

test "any retries of work that's built on clashing names agree with the model" (
  turns: List<(RecoveryTurn, u8, u8)>,
  faults: Faults,
  seed: Int,
) {
  set_time_limit(120s)
  var run = CheckedRun(["ann", "bob"], faults, seed)
  run.play("ann: create P\nann: add P/U\nsettle\noffline bob\nann: create A")
  run.play("ann: create B\nbob: create A\nbob: create B\nbob: add A/T")
  run.play("bob: move P/U to A\nbob: move A/T to B\nbob: delete A/U\nonline bob\nsettle")
  for (turn, choice, pause) in turns {
    take_turn(edit run, turn, choice)
    run.play("wait {pause}")
  }

  run.finish()
}

// What may happen to bob's connection in a turn.
table Link | steps: Str {
  same     | ""
  off      | "offline bob"
  on       | "online bob"
  blip     | "online bob\noffline bob"
  quiet_on | "crash bob\nonline bob\nrestart bob"
}

test "any cancels, among retries and whether or not it's too late, agree with the model" (
  turns: List<(RecoveryTurn, Link, u8, u8)>,
  faults: Faults,
  seed: Int,
) {
  set_time_limit(120s)
  var run = CheckedRun(["ann", "bob"], faults, seed)
  run.play("ann: create P\nann: add P/U\nsettle\noffline bob\nann: create B")
  run.play("bob: create A\nbob: create B\nbob: add A/T\nbob: move A/T to B")
  for (turn, link, choice, pause) in turns {
    take_turn(edit run, turn, choice)
    run.play(link.steps)
    run.play("bob: cancel {run.pick_pending("bob", choice)}\nwait {pause}")
  }

  run.finish()
}

// How bob replaces a `create` that's kept.
type Replacement = plainly | renamed | merged

fn Replacement.steps(self, creation: Int, new_name: Str) -> Text {
  match self {
    :plainly => "bob: retry {creation}"
    :renamed => "bob: retry {creation} as {new_name}"
    :merged => "bob: create {new_name}\nbob: retry {creation} into {new_name}"
  }
}

test "a project's delete follows any chain of replacements, unless one of them was by `into`" (
  chain: List<(Replacement, Bool)>,
  is_kept_apart: Bool,
) {
  var run = CheckedRun(["ann", "bob"], Faults {}, 1), creation = 1
  run.play("offline bob\nbob: create P\nbob: delete P")
  if is_kept_apart { run.play("bob: cancel 2") }
  for at, (replacement, has_crash) in chain {
    steps = replacement.steps(creation, "P{at}")
    run.play("bob: cancel {creation}")
    creation = run.model.next_number("bob")
    run.play(steps)
    if has_crash { run.play("crash bob\nrestart bob") }
  }

  for work in run.model.kept_by("bob") { run.play("bob: retry {work.call.id.number}") }

  expect run.finish().projects.is_empty() == chain.all(link => link.0 is not :merged)
}
