// Giving kept commands again, and what each of them then means.
part of client

// What became of a command that a retry tried.
pub type Outcome =
  | queued(Call, original: Call)
  | replaced(original: Call, project: Id)  // A create gave way to a project that's already there.
  | kept(Kept)

pub spec fn queued_in(outcomes: [Outcome]) -> [Call] {
  outcomes.flat_map(outcome => if outcome is :queued(call, _) { [call] } else { [] })
}

// The kept commands that were queued again or replaced.
spec fn used_in(outcomes: [Outcome]) -> [Call] {
  outcomes.flat_map(outcome => match outcome {
    :queued(_, original) | :replaced(original, _) => [original]
    :kept(_) => []
  })
}

spec fn times_left(call: Call, outcomes: [Outcome]) -> Int {
  outcomes.sum(outcome => if outcome is :kept(work) { times_in(work, call) } else { 0 })
}

pub fn queued_calls(outcomes: [Outcome]) -> List<Call> {
  claim result == queued_in(outcomes)

  outcomes.filter_map(outcome => if outcome is :queued(call, _) { call } else { none })
}

// Gives again the commands that are kept under this number, and says what became of them.
pub fn Client.retry(edit self, number: Int, way: Way<Name>) -> List<Outcome> {
  claim if fails { identical(self, old self) }
  claim if succeeds { @saved.given == old @saved.given + queued_in(result) }
  claim @saved.shown == old @saved.shown and @saved.heard == old @saved.heard
  claim only_adds_unsent(old @saved, @saved)
  claim @saved.name == old @saved.name

  // Each of the commands is either used up or still kept, and nothing else is used up.
  claim if succeeds {
    @saved.retried == old @saved.retried + used_in(result)
      and (old @saved.kept).get(number) is some(before)
      and every call: Call {
        used_in(result).count_of(call) + times_left(call, result) == times_in(before, call)
      }
  }

  claim @saved.discarded == old @saved.discarded

  // Retrying never counts as seeing who finished a task. It does count as seeing where the task is.
  claim if succeeds {
    every outcome in result { keeps_seen_done_by(outcome) }
  }

  // Whatever has been put in whose place, a delete never passes to someone else's project.
  claim if succeeds {
    every outcome in result { spares_others_projects(outcome) }
  }

  work = @saved.kept.get(number) else fail Refusal.not_kept
  first_way = resolve_way(way, work.call.command, @view)

  // For each command that stays kept, `held` has the position of the outcome that it's in.
  var outcomes = List<Outcome>(), held = Map<Id, Int>()
  calls = [work.call] + work.dependents
  for index, call in calls {
    invariant every each: Call {
      used_in(outcomes).count_of(each) + times_left(each, outcomes) == calls[..index].count_of(each)
    }

    invariant @saved.given == old @saved.given + queued_in(outcomes)
    invariant only_adds_unsent(old @saved, @saved)
    invariant every outcome in outcomes { keeps_seen_done_by(outcome) }
    invariant every outcome in outcomes { spares_others_projects(outcome) }

    if call.command.needs().filter_map(id => held.get(id)).min() is some(at) {
      :kept(refused) = edit outcomes[at] else panic("only a refused command holds others back")
      refused.dependents.push(call)
      held[call.id] = at
    } else {
      outcome = @give_again(call, if index == 0 { first_way } else { :unchanged })
      if outcome is :kept(_) { held[call.id] = outcomes.size }
      outcomes.push(outcome)
    }
  }

  proof kept_at_most_once(old @saved)
  @saved.kept.swap_remove(number)
  keep_refused(edit @saved.kept, outcomes, proof_only(@saved.given))
  @saved.retried = proof_only(@saved.retried + used_in(outcomes))
  outcomes
}

spec fn keeps_seen_done_by(outcome: Outcome) -> Bool {
  if outcome is :queued(call, original) and call.command is :delete_task(_, seen_done_by) {
    original.command is :delete_task(_, seen_at_first) and seen_done_by == seen_at_first
  }
}

spec fn spares_others_projects(outcome: Outcome) -> Bool {
  if outcome is :queued(call, original) and call.command is :delete_project(project) {
    call.command == original.command or project.author == call.id.author
  }
}

pub table fits(way: Way<Name>, command: Command) -> Bool {
  :unchanged | _                                     => true
  :named(_)  | :create_project(_) or :add_task(_, _) => true
  :into(_)   | :create_project(_) or :add_task(_, _) or :move(_, _) => true
  _          | _                                     => false
}

// Checks that the command can be retried that way, and looks up the project on the user's screen.
fn resolve_way(way: Way<Name>, command: Command, view: Board) -> Way<Id> {
  claim succeeds
    == (fits(way, command)
      and if way is :into(name) {
        any _, other in view.projects { other == name }
      })

  claim if succeeds { is_resolved(result, way, view) }

  if not fits(way, command) { fail Refusal.wrong_way }

  match way {
    :unchanged => :unchanged
    :named(name) => :named(name)
    :into(project) => :into(find_project(view, project) catch _ { fail Refusal.no_project })
  }
}

spec fn is_resolved(resolved: Way<Id>, way: Way<Name>, view: Board) -> Bool {
  match way {
    :unchanged => resolved is :unchanged
    :named(name) => resolved is :named(same) and same == name
    :into(name) => resolved is :into(project) and view.projects.get(project) == name
  }
}

// Queues one kept command as a new one, unless it gives way to a project or the view refuses it.
fn Client.give_again(edit self, original: Call, way: Way<Id>) -> Outcome {
  claim @saved.given == old @saved.given + queued_in([result])
  claim only_adds_unsent(old @saved, @saved)
  claim match result {
    :queued(call, used) => used == original
      and is_renewal(call.command, original.command, way, old @saved.stand_ins, old @view)
    :replaced(used, project) =>
      used == original and original.command is :create_project(_) and way == :into(project)
    :kept(work) =>
      work.call == original and work.dependents.is_empty() and identical(self, old self)
  }

  claim spares_others_projects(result)

  // Only a creation gets a stand-in, which is the one that's queued for it, or the user's choice.
  claim every id: Id {
    @saved.stand_ins.get(id) == match result {
      :queued(call, _)
        if id == original.id and original.command is :create_project(_) | :add_task(_, _) =>
          :remade(call.id)
      :replaced(_, project) if id == original.id => :merged(project)
      else => (old @saved.stand_ins).get(id)
    }
  }

  if original.command is :create_project(_) and way is :into(project) {
    @saved.stand_ins[original.id] = :merged(project)
    return :replaced(original, project)
  }

  call = {
    command = renew(original.command, way, @saved.stand_ins, @view)
    @queue(command, actions.describe(command, @view).label())
  } catch reason {
    return :kept(Kept { call: original, cause: :refused(reason), dependents: [] })
  }

  if call.command is :create_project(_) | :add_task(_, _) {
    @saved.stand_ins[original.id] = :remade(call.id)
  }

  :queued(call, original)
}

// The command that means on this screen what a kept one did when it was given. It goes by ids, and
// never by names. A delete still says who had finished its task when its user first gave it, but
// goes by the project that the task is in now.
fn renew(command: Command, way: Way<Id>, stand_ins: StandIns, view: Board) -> Command {
  claim if succeeds { is_renewal(result, command, way, stand_ins, view) }
  claim if succeeds and result is :delete_project(project) {
    result == command or is_remake(project, stand_ins)
  }

  match command {
    :create_project(name) => :create_project(name_for(way, name))
    // Its user only meant to delete what they made, and that will never exist once they've put
    // their work into another project.
    :delete_project(project) => :delete_project(latest(project, stand_ins, only_remakes: true))
    :add_task(project, title) =>
      :add_task(destination(way, project, stand_ins), name_for(way, title))
    :assign(task, person) => :assign(locate(task, stand_ins, view), person)
    :release(task) => :release(locate(task, stand_ins, view))
    :finish(task) => :finish(locate(task, stand_ins, view))
    :move(task, project) =>
      :move(locate(task, stand_ins, view), destination(way, project, stand_ins))
    :delete_task(task, seen_done_by) => :delete_task(locate(task, stand_ins, view), seen_done_by)
  }
}

fn name_for(way: Way<Id>, original: Text) -> Text {
  if way is :named(name) { name } else { original }
}

fn destination(way: Way<Id>, original: Id, stand_ins: StandIns) -> Id {
  if way is :into(project) { project } else { latest(original, stand_ins) }
}

fn locate(task: TaskRef, stand_ins: StandIns, view: Board) -> TaskRef {
  id = latest(task.id, stand_ins)
  found = view.tasks.get(id) else fail Reason.no_task
  TaskRef { id, seen_in: found.project }
}

// Whether `renewed` asks for what `kept` did, of the same things or their stand-ins, except where
// its user gave a new name or destination. A delete doesn't pass to a project that `into` chose.
spec fn is_renewal(
  renewed: Command,
  kept: Command,
  way: Way<Id>,
  stand_ins: StandIns,
  view: Board,
) -> Bool {
  is_same_task = if named_task(kept) is some(was) {
    named_task(renewed) is some(task)
      and is_latest(task.id, was.id, stand_ins)
      and view.tasks.get(task.id)?.project == task.seen_in
  } else {
    true
  }

  is_same_task and match (kept, renewed) {
    (:create_project(was), :create_project(name)) => is_name_meant(name, was, way)
    (:delete_project(was), :delete_project(project)) =>
      is_latest(project, was, stand_ins) and not was_merged(was, stand_ins)
    (:add_task(was_in, was), :add_task(project, title)) =>
      is_destination_meant(project, was_in, way, stand_ins) and is_name_meant(title, was, way)
    (:assign(_, was), :assign(_, person)) => person == was
    (:release(_), :release(_)) | (:finish(_), :finish(_)) => true
    (:move(_, was), :move(_, project)) => is_destination_meant(project, was, way, stand_ins)
    (:delete_task(_, was), :delete_task(_, seen_done_by)) => seen_done_by == was
    else => false
  }
}

spec fn is_name_meant(name: Text, was: Text, way: Way<Id>) -> Bool {
  if way is :named(given) { name == given } else { name == was }
}

spec fn is_destination_meant(project: Id, was: Id, way: Way<Id>, stand_ins: StandIns) -> Bool {
  if way is :into(given) { project == given } else { is_latest(project, was, stand_ins) }
}

// Puts each command that a retry's screen refused under its own number.
fn keep_refused(edit kept: Map<Int, Kept>, outcomes: [Outcome], given: ProofOnly<List<Call>>) {
  proved require every number, work in kept { work.call.id.number == number }
  proved require every call: Call {
    times_kept(call, kept) + times_left(call, outcomes) <= if is_among(call, given) { 1 } else { 0 }
  }

  claim every number, work in kept { work.call.id.number == number }
  claim every call: Call {
    times_kept(call, kept) == times_kept(call, old kept) + times_left(call, outcomes)
  }

  for at, outcome in outcomes {
    invariant every number, work in kept { work.call.id.number == number }
    invariant every call: Call {
      times_kept(call, kept) == times_kept(call, old kept) + times_left(call, outcomes[..at])
    }

    if outcome is :kept(refused) {
      proof number_is_free(refused.call, kept, given)
      kept[refused.call.id.number] = refused
    }
  }
}
