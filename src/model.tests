// A slow, plain model of the rules in NOTES.md, which follows a run by its events. It calls none of
// the program's rules, and has no queues, messages or crashes of its own.
import ./board { Reason }
import ./commands { Call, Command, Id }
import ./events { Entry }
import ./kept { Kept }
import ./messages { Decision }

// A project has no parent.
data Item { id: Id, parent: Id?, name: Text, holder: Text? = none, is_done: Bool = false }

type Outcome = accepted | rejected(Reason) | withdrawn

pub type Model {
  calls: List<Call> = [],
  states: List<List<Item>> = [[]],  // The server's list at each version.
  decided: Map<Id, Outcome> = Map(),
  told: Map<Id, Outcome> = Map(),
  screens: Map<Text, List<Text>> = Map(),  // Put together from the changes that were printed.
  seen: Map<Id, List<Text>> = Map(),       // Its user's screen, as each command was given.
  kept: List<Kept> = [],
}

pub fn Model.new() -> Model { Model {} }

// What has to be there for the command to work.
fn needed_ids(command: Command) -> List<Id> {
  match command {
    :create_project(_) => []
    :delete_project(id) | :add_task(id, _) => [id]
    :assign(task, _) | :release(task) | :finish(task) | :delete_task(task, _) => [task.id]
    :move(task, project) => [task.id, project]
  }
}

// A user names a task by its project too, though the task needn't be there any more.
fn named_ids(command: Command) -> List<Id> {
  match command {
    :create_project(_) | :delete_project(_) | :add_task(_, _) => needed_ids(command)
    :assign(task, _) | :release(task) | :finish(task) | :delete_task(task, _) | :move(task, _) =>
      needed_ids(command) + [task.seen_in]
  }
}

fn Model.objection(self, items: [Item], call: Call) -> Reason? {
  for position, id in needed_ids(call.command) {
    if not items.any(item => item.id == id) {
      is_project = position == 1 or call.command is :delete_project(_) | :add_task(_, _)
      return if is_project { :no_project } else { :no_task }
    }
  }

  match call.command {
    :create_project(name) => clash(items, none, name)
    :add_task(project, title) => clash(items, project, title)
    :move(task, project) => clash(items, project, item_with(items, task.id).name)
    :delete_project(id) => if items.any(item => item.parent == id) { :has_tasks } else { none }
    :assign(target, _) | :release(target) | :finish(target) | :delete_task(target, _) => {
      task = item_with(items, target.id)
      holder = task.holder else {
        return if call.command is :release(_) | :finish(_) { :not_assigned } else { none }
      }

      if task.is_done {
        may_delete = call.label.strip_prefix("delete ") is some(path)
          and (holder == call.id.author or @seen[call.id].has("{path} (done by {holder})"))
        return if may_delete { none } else { :finished_by(holder) }
      }

      if call.command is :assign(_, _) or holder != call.id.author {
        :assigned_to(holder)
      } else {
        none
      }
    }
  }
}

fn item_with(items: [Item], id: Id) -> Item {
  items.first_where(item => item.id == id) else panic("no item {id}")
}

fn clash(items: [Item], parent: Id?, name: Text) -> Reason? {
  if not items.any(item => item.parent == parent and item.name == name) { return none }
  if parent is none { :name_taken(name) } else { :title_taken(name) }
}

fn Model.carry_out(self, edit items: List<Item>, call: Call) {
  if @objection(items, call) is not none { return }

  match call.command {
    :create_project(name) => items.push(Item { id: call.id, parent: none, name })
    :add_task(project, name) => items.push(Item { id: call.id, parent: project, name })
    :delete_project(id) => items.retain(item => item.id != id)
    :delete_task(task, _) => items.retain(item => item.id != task.id)
    :assign(task, person) => for edit item in items {
      if item.id == task.id { item.holder = person }
    }
    :release(task) => for edit item in items {
      if item.id == task.id { item.holder = none }
    }
    :finish(task) => for edit item in items {
      if item.id == task.id { item.is_done = true }
    }
    :move(task, project) => for edit item in items {
      if item.id == task.id { item.parent = project }
    }
  }
}

fn row(items: [Item], item: Item) -> Text {
  parent = item.parent else return item.name
  path = "{item_with(items, parent).name}/{item.name}"
  holder = item.holder else return "{path} (unclaimed)"
  if item.is_done { "{path} (done by {holder})" } else { "{path} (assigned to {holder})" }
}

fn Model.pending(self, name: Str) -> List<Call> {
  @calls.filter(call => call.id.author == name and not @told.has(call.id))
}

pub fn Model.observe(edit self, entry: Entry) {
  match entry.event {
    :queued(call) => {
      @calls.push(call)
      @seen[call.id] = @screens.get(entry.node) else []
    }
    :decided(decision) => @observe_decision(decision)
    :told(:confirmed(call)) => @observe_report(entry.node, call, :accepted)
    :told(:rejected(call, reason, withdrawn)) => {
      @observe_report(entry.node, call, :rejected(reason))
      expect withdrawn == @dependents(call.id)
      for dependent in withdrawn { @told[dependent.id] = :withdrawn }
      @kept.push(Kept { call, reason, dependents: withdrawn })
    }
    :redrawn(changes) => for change in changes {
      redraw(edit @screens.get_or_insert(entry.node, []), change)
    }
    :listed(all) => expect all == @kept_by(entry.node)
    :discarded(work) => expect work == @take_kept(work.call.id)
    :retried(_, _, _) => panic("the model has no retries yet")
    :refused(_, _) | :crashed | :restarted | :went_offline | :came_online => {}
  }
}

// A decision has to be for its author's oldest undecided command, and has to be the right one.
fn Model.observe_decision(edit self, decision: Decision) {
  call = @calls.first_where(
    call => call.id.author == decision.id.author and not @decided.has(call.id)
  ) else panic("{decision.id} wasn't waiting for a decision")
  expect call.id == decision.id

  var items = @states[@states.size - 1]
  expected: Outcome = if named_ids(call.command).any(id => @decided[id] != :accepted) {
    :withdrawn
  } else if @objection(items, call) is some(reason) {
    :rejected(reason)
  } else {
    :accepted
  }

  expect expected == match decision.verdict {
    :accepted(_) => Outcome.accepted
    :rejected(reason) => Outcome.rejected(reason)
    :withdrawn => Outcome.withdrawn
  }

  if expected is :accepted { @carry_out(edit items, call) }
  @states.push(items)
  @decided[decision.id] = expected
}

fn Model.observe_report(edit self, name: Str, call: Call, outcome: Outcome) {
  expect @pending(name).first() == call
  expect @decided.get(call.id) == outcome
  @told[call.id] = outcome
}

fn Model.dependents(self, rejected: Id) -> List<Call> {
  var found = List<Call>()
  for call in @pending(rejected.author) {
    if named_ids(call.command).any(id => id == rejected or found.any(other => other.id == id)) {
      found.push(call)
    }
  }

  found
}

fn Model.kept_by(self, name: Str) -> List<Kept> {
  @kept.filter(work => work.call.id.author == name).sorted_by(work => work.call.id.number)
}

fn Model.take_kept(edit self, id: Id) -> Kept {
  @kept.remove(@kept.find_where(work => work.call.id == id) else panic("{id} wasn't kept"))
}

fn redraw(edit rows: List<Text>, change: Str) {
  (before, after) = change[2..].cut_text(" -> ")
  if change.starts_with("+") { return rows.push(before) }

  _ = rows.remove(rows.find(before) else panic("{before} wasn't on the screen"))
  if after is some(new_row) { rows.push(new_row) }
}

// A screen has to show the server's list at that version, with the pending commands replayed on it.
pub fn Model.check_screen(self, name: Str, version: Int) {
  var items = @states[version]
  for call in @pending(name) { @carry_out(edit items, call) }
  shown: List<Text> = @screens.get(name) else []
  expect shown.sorted() == items.map(item => row(items, item)).sorted()
}

pub fn Model.check_kept(self, name: Str, kept: [Kept]) { expect kept == @kept_by(name) }

// At the end, every command has been decided, and its user was told the same outcome.
pub fn Model.check_finished(self) {
  expect @decided.size == @calls.size
  expect @told == @decided
}
