// The work that a client keeps for its user after a rejection or a cancel, and what it means when
// it's retried.
import ./actions { Name, Way, find_project }
import ./board { Board, Reason, named_task }
import ./commands { Call, Command, Id, TaskRef }

// A command that was turned down or cancelled, and the later ones that depend on it, oldest first.
pub data Kept { call: Call, reason: Reason, dependents: List<Call> }

pub spec fn times_in(work: Kept, call: Call) -> Int {
  work.dependents.count_of(call) + if work.call == call { 1 } else { 0 }
}

pub spec fn times_kept(call: Call, kept: Map<Int, Kept>) -> Int {
  kept.values().sum(work => times_in(work, call))
}

// Why a step that names kept work does nothing.
pub table Refusal | message: Str {
  not_kept        | "nothing is kept under that number"
  wrong_way       | "that command can't be retried that way"
  no_project      | "the project doesn't exist"
}

pub table fits(way: Way<Name>, command: Command) -> Bool {
  :unchanged | _                                     => true
  :named(_)  | :create_project(_) or :add_task(_, _) => true
  :into(_)   | :create_project(_) or :add_task(_, _) or :move(_, _) => true
  _          | _                                     => false
}

// Checks that the command can be retried that way, and looks up the project on the user's screen.
pub fn resolve_way(way: Way<Name>, command: Command, view: Board) -> Way<Id> {
  claim succeeds
    == (fits(way, command)
      and if way is :into(name) {
        any _, other in view.projects { other == name }
      })

  claim if succeeds { is_resolved(result, way, view) }

  if not fits(way, command) { fail Refusal.wrong_way }

  match way {
    :unchanged => :unchanged
    :named(name) => :named(name)
    :into(project) => :into(find_project(view, project) catch _ { fail Refusal.no_project })
  }
}

pub spec fn is_resolved(resolved: Way<Id>, way: Way<Name>, view: Board) -> Bool {
  match way {
    :unchanged => resolved is :unchanged
    :named(name) => resolved is :named(same) and same == name
    :into(name) => resolved is :into(project) and view.projects.get(project) == name
  }
}

// What became of a command that a retry tried.
pub type Outcome =
  | queued(Call, original: Call)
  | replaced(original: Call, project: Id)  // A create gave way to a project that's already there.
  | kept(Kept)

pub spec fn queued_in(outcomes: [Outcome]) -> [Call] {
  outcomes.flat_map(outcome => if outcome is :queued(call, _) { [call] } else { [] })
}

// The kept commands that were queued again or replaced.
pub spec fn used_in(outcomes: [Outcome]) -> [Call] {
  outcomes.flat_map(outcome => match outcome {
    :queued(_, original) | :replaced(original, _) => [original]
    :kept(_) => []
  })
}

pub spec fn times_left(call: Call, outcomes: [Outcome]) -> Int {
  outcomes.sum(outcome => if outcome is :kept(work) { times_in(work, call) } else { 0 })
}

pub fn queued_calls(outcomes: [Outcome]) -> List<Call> {
  claim result == queued_in(outcomes)

  outcomes.filter_map(outcome => if outcome is :queued(call, _) { call } else { none })
}

// What retries have put in place of the projects and tasks whose creations failed.
pub type StandIns = Map<Id, StandIn>

pub type StandIn =
  | remade(Id)  // The creation was queued again, perhaps with a new name.
  | merged(Id)  // Its user put their work into this project, which was already there.

fn StandIn.id(self) -> Id {
  match self {
    :remade(id) | :merged(id) => id
  }
}

// A stand-in may have been rejected and replaced in its turn. It was on the screen when it took its
// place, and nothing that's been replaced ever is, so they can't go round in a circle.
fn latest(id: Id, stand_ins: StandIns) -> Id {
  claim is_latest(result, id, stand_ins)

  var current = id
  spec var hops = Hops { count: 0 }
  while stand_ins.get(current) is some(next) {
    invariant hops.count >= 0 and current == followed(id, stand_ins, hops)

    current = next.id()
    spec hops = Hops { count: hops.count + 1 }
  }

  current
}

// What a delete of this project now means. Its user only meant to delete what they made, and that
// will never exist once they've put their work into another project.
fn latest_remake(project: Id, stand_ins: StandIns) -> Id {
  claim succeeds == not was_merged(project, stand_ins)
  claim if succeeds { is_latest(result, project, stand_ins) }
  claim if succeeds { result == project or is_remake(result, stand_ins) }

  var current = project
  spec var hops = Hops { count: 0 }
  while stand_ins.get(current) is some(next) {
    invariant hops.count >= 0 and current == followed(project, stand_ins, hops)
    invariant every earlier: Hops {
      if 0 <= earlier.count < hops.count {
        stand_ins.get(followed(project, stand_ins, earlier)) is some(:remade(_))
      }
    }

    :remade(remake) = next else fail Reason.no_project
    current = remake
    spec hops = Hops { count: hops.count + 1 }
  }

  prove every later: Hops {
    if later.count >= hops.count { followed(project, stand_ins, later) == current }
  } by {
    stays_at_the_end(project, stand_ins, hops, later)
  }

  current
}

spec data Hops { count: Int }

spec fn followed(id: Id, stand_ins: StandIns, hops: Hops) -> Id {
  decreases hops.count

  if hops.count <= 0 { return id }
  before = followed(id, stand_ins, Hops { count: hops.count - 1 })
  stand_ins.get(before)?.id() else before
}

proof fn stays_at_the_end(id: Id, stand_ins: StandIns, end: Hops, later: Hops) {
  require 0 <= end.count <= later.count and not stand_ins.has(followed(id, stand_ins, end))
  decreases later.count

  claim followed(id, stand_ins, later) == followed(id, stand_ins, end)

  if later.count > end.count {
    stays_at_the_end(id, stand_ins, end, Hops { count: later.count - 1 })
  }
}

spec fn is_remake(id: Id, stand_ins: StandIns) -> Bool {
  any _, stand_in in stand_ins { stand_in == :remade(id) }
}

// Whether `into` came at any point in the chain of what took this project's place.
spec fn was_merged(project: Id, stand_ins: StandIns) -> Bool {
  any hops: Hops {
    hops.count >= 0 and stand_ins.get(followed(project, stand_ins, hops)) is some(:merged(_))
  }
}

// Whether `found` is the thing itself or what took its place, however many times over, and hasn't
// been replaced.
spec fn is_latest(found: Id, id: Id, stand_ins: StandIns) -> Bool {
  not stand_ins.has(found) and any hops: Hops { found == followed(id, stand_ins, hops) }
}

// Whether `renewed` asks for what `kept` did, of the same things or their stand-ins, except where
// its user gave a new name or destination. A delete doesn't pass to a project that `into` chose.
pub spec fn is_renewal(
  renewed: Command,
  kept: Command,
  way: Way<Id>,
  stand_ins: StandIns,
  view: Board,
) -> Bool {
  is_same_task = if named_task(kept) is some(was) {
    named_task(renewed) is some(task)
      and is_latest(task.id, was.id, stand_ins)
      and view.tasks.get(task.id)?.project == task.seen_in
  } else {
    true
  }

  is_same_task and match (kept, renewed) {
    (:create_project(was), :create_project(name)) => is_name_meant(name, was, way)
    (:delete_project(was), :delete_project(project)) =>
      is_latest(project, was, stand_ins) and not was_merged(was, stand_ins)
    (:add_task(was_in, was), :add_task(project, title)) =>
      is_destination_meant(project, was_in, way, stand_ins) and is_name_meant(title, was, way)
    (:assign(_, was), :assign(_, person)) => person == was
    (:release(_), :release(_)) | (:finish(_), :finish(_)) => true
    (:move(_, was), :move(_, project)) => is_destination_meant(project, was, way, stand_ins)
    (:delete_task(_, was), :delete_task(_, seen_done_by)) => seen_done_by == was
    else => false
  }
}

spec fn is_name_meant(name: Text, was: Text, way: Way<Id>) -> Bool {
  if way is :named(given) { name == given } else { name == was }
}

spec fn is_destination_meant(project: Id, was: Id, way: Way<Id>, stand_ins: StandIns) -> Bool {
  if way is :into(given) { project == given } else { is_latest(project, was, stand_ins) }
}

// The command that means on this screen what a kept one did when it was given. It goes by ids, and
// never by names. A delete still says what its user saw when they first gave it.
pub fn renew(command: Command, way: Way<Id>, stand_ins: StandIns, view: Board) -> Command {
  claim if succeeds { is_renewal(result, command, way, stand_ins, view) }
  claim if succeeds and result is :delete_project(project) {
    result == command or is_remake(project, stand_ins)
  }

  match command {
    :create_project(name) => :create_project(name_for(way, name))
    :delete_project(project) => :delete_project(latest_remake(project, stand_ins))
    :add_task(project, title) =>
      :add_task(destination(way, project, stand_ins), name_for(way, title))
    :assign(task, person) => :assign(locate(task, stand_ins, view), person)
    :release(task) => :release(locate(task, stand_ins, view))
    :finish(task) => :finish(locate(task, stand_ins, view))
    :move(task, project) =>
      :move(locate(task, stand_ins, view), destination(way, project, stand_ins))
    :delete_task(task, seen_done_by) => :delete_task(locate(task, stand_ins, view), seen_done_by)
  }
}

fn name_for(way: Way<Id>, original: Text) -> Text {
  if way is :named(name) { name } else { original }
}

fn destination(way: Way<Id>, original: Id, stand_ins: StandIns) -> Id {
  if way is :into(project) { project } else { latest(original, stand_ins) }
}

fn locate(task: TaskRef, stand_ins: StandIns, view: Board) -> TaskRef {
  id = latest(task.id, stand_ins)
  found = view.tasks.get(id) else fail Reason.no_task
  TaskRef { id, seen_in: found.project }
}
