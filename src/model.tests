// A slow, plain model of the rules in README.md and NOTES.md, which follows a run by its events. It
// calls none of the program's rules, and has no queues, messages or crashes of its own.
import ./actions { Name, Way }
import ./board { Reason }
import ./client { Kept }
import ./commands { Call, Command, Id, TaskRef }
import ./events { Entry }
import ./messages { Decision }

// A project has no parent.
data Item { id: Id, parent: Id?, name: Text, holder: Text? = none, is_done: Bool = false }

type Outcome = accepted | rejected(Reason) | withdrawn

pub type Model {
  calls: List<Call> = [],
  states: List<List<Item>> = [[]],  // The server's list at each version.
  decided: Map<Id, Outcome> = Map(),
  told: Map<Id, Outcome> = Map(),
  screens: Map<Text, List<Text>> = Map(),  // Put together from the changes that were printed.
  seen: Map<Id, Text> = Map(),  // The row of each command's task, as the command was first given.
  kept: List<Kept> = [],
  meant: Map<Id, List<Id>> = Map(),  // Each command's needed ids, as retries have replaced them.
  cancelled: Set<Id> = Set(),  // The commands that a cancel named.
  given_offline: Map<Text, List<Id>> = Map(),  // What each offline user has given since they left.
}

pub fn Model.new() -> Model { Model {} }

// What has to be there for the command to work.
fn needed_ids(command: Command) -> List<Id> {
  match command {
    :create_project(_) => []
    :delete_project(id) | :add_task(id, _) => [id]
    :assign(task, _) | :release(task) | :finish(task) | :delete_task(task, _) => [task.id]
    :move(task, project) => [task.id, project]
  }
}

// A user names a task by its project too, though the task needn't be there any more.
fn named_ids(command: Command) -> List<Id> {
  match command {
    :create_project(_) | :delete_project(_) | :add_task(_, _) => needed_ids(command)
    :assign(task, _) | :release(task) | :finish(task) | :delete_task(task, _) | :move(task, _) =>
      needed_ids(command) + [task.seen_in]
  }
}

// The first reason why the command can't be carried out, if there is one.
fn Model.objection(self, items: [Item], call: Call) -> Reason? {
  for position, id in needed_ids(call.command) {
    if not items.any(item => item.id == id) {
      is_project = position == 1 or call.command is :delete_project(_) | :add_task(_, _)
      return if is_project { :no_project } else { :no_task }
    }
  }

  match call.command {
    :create_project(name) => clash(items, none, name)
    :add_task(project, title) => clash(items, project, title)
    :move(task, project) => clash(items, project, item_with(items, task.id).name)
    :delete_project(id) => if items.any(item => item.parent == id) { :has_tasks } else { none }
    :assign(target, _) => {
      task = item_with(items, target.id)
      holder = try task.holder
      if task.is_done { :finished_by(holder) } else { :assigned_to(holder) }
    }
    :release(target) | :finish(target) => {
      task = item_with(items, target.id)
      holder = task.holder else return :not_assigned
      if task.is_done { return :finished_by(holder) }
      if holder == call.id.author { none } else { :assigned_to(holder) }
    }
    :delete_task(target, _) => {
      task = item_with(items, target.id)
      if task.holder is some(holder) and holder != call.id.author {
        if not task.is_done { return :assigned_to(holder) }
        if not @seen[call.id].ends_with("(done by {holder})") { return :finished_by(holder) }
      }

      project = try task.parent
      if project == target.seen_in { none } else { :moved_to(item_with(items, project).name) }
    }
  }
}

fn item_with(items: [Item], id: Id) -> Item {
  items.first_where(item => item.id == id) else panic("no item {id}")
}

fn clash(items: [Item], parent: Id?, name: Text) -> Reason? {
  if not items.any(item => item.parent == parent and item.name == name) { return none }
  if parent is none { :name_taken(name) } else { :title_taken(name) }
}

fn Model.carry_out(self, edit items: List<Item>, call: Call) {
  if @objection(items, call) is not none { return }

  match call.command {
    :create_project(name) => items.push(Item { id: call.id, parent: none, name })
    :add_task(project, name) => items.push(Item { id: call.id, parent: project, name })
    :delete_project(id) => items.retain(item => item.id != id)
    :delete_task(task, _) => items.retain(item => item.id != task.id)
    :assign(task, person) => for edit item in items {
      if item.id == task.id { item.holder = person }
    }
    :release(task) => for edit item in items {
      if item.id == task.id { item.holder = none }
    }
    :finish(task) => for edit item in items {
      if item.id == task.id { item.is_done = true }
    }
    :move(task, project) => for edit item in items {
      if item.id == task.id { item.parent = project }
    }
  }
}

fn row(items: [Item], item: Item) -> Text {
  parent = item.parent else return item.name
  path = "{item_with(items, parent).name}/{item.name}"
  holder = item.holder else return "{path} (unclaimed)"
  if item.is_done { "{path} (done by {holder})" } else { "{path} (assigned to {holder})" }
}

pub fn Model.pending(self, name: Str) -> List<Call> {
  @calls.filter(call => call.id.author == name and not @told.has(call.id))
}

pub fn Model.next_number(self, name: Str) -> Int {
  @calls.count(call => call.id.author == name) + 1
}

// `version` is the one that the entry's client had at the time. Only steps on kept work use it.
pub fn Model.observe(edit self, entry: Entry, version: Int) {
  match entry.event {
    :queued(call) => {
      rows: List<Text> = @screens.get(entry.node) else []
      path = call.label.words().list()[1]
      @seen[call.id] = rows.first_where(row => row.starts_with("{path} (")) else ""
      @add_call(call)
    }
    :decided(decision) => @observe_decision(decision)
    :told(:confirmed(call)) => @observe_report(entry.node, call, :accepted)
    :told(:failed(Kept { call, cause: :refused(reason), dependents: withdrawn })) => {
      @observe_report(entry.node, call, :rejected(reason))
      expect withdrawn == built_on(call.id, @pending(entry.node))
      for dependent in withdrawn { @told[dependent.id] = :withdrawn }
      @kept.push(Kept { call, cause: :refused(reason), dependents: withdrawn })
    }
    :told(:failed(Kept { call, cause: :cancelled, dependents })) => {
      expect @pending(entry.node).has(call) and not @decided.has(call.id)
      expect dependents == built_on(call.id, @pending(entry.node))
      for taken_back in [call] + dependents { @told[taken_back.id] = :withdrawn }
      @cancelled.add(call.id)
      @kept.push(Kept { call, cause: :cancelled, dependents })
    }
    :redrawn(changes) => for change in changes {
      redraw(edit @screens.get_or_insert(entry.node, []), change)
    }
    :listed(all) => expect all == @kept_by(entry.node)
    :discarded(work) => expect work == @take_kept(work.call.id)
    :retried(id, way, _) => {
      expect @refusal(id, way, version) is none
      expect entry.event.lines()[1..] == @retry(id, way, version)
    }
    :refused(label, reason) => if reason != "the app isn't running" {
      @observe_refusal(entry.node, label, reason, version)
    }
    :went_offline => @given_offline[entry.node] = []
    :came_online => @given_offline.swap_remove(entry.node)
    :crashed | :restarted => {}
  }
}

fn Model.add_call(edit self, call: Call) {
  @calls.push(call)
  @meant[call.id] = needed_ids(call.command)
  if edit @given_offline.get(call.id.author) is some(ids) { ids.push(call.id) }
}

// A decision has to be for its author's oldest undecided command, and has to be the right one.
fn Model.observe_decision(edit self, decision: Decision) {
  call = @calls.first_where(
    call => call.id.author == decision.id.author and not @decided.has(call.id)
  ) else panic("{decision.id} wasn't waiting for a decision")
  expect call.id == decision.id

  var items = @states[@states.size - 1]
  is_cut_off = named_ids(call.command).any(id => @decided[id] != :accepted)
  expected: Outcome = if @cancelled.has(call.id) or is_cut_off {
    :withdrawn
  } else if @objection(items, call) is some(reason) {
    :rejected(reason)
  } else {
    :accepted
  }

  expect expected == match decision.verdict {
    :accepted(_) => Outcome.accepted
    :rejected(reason) => Outcome.rejected(reason)
    :withdrawn => Outcome.withdrawn
  }

  if expected is :accepted { @carry_out(edit items, call) }
  @states.push(items)
  @decided[decision.id] = expected
}

fn Model.observe_report(edit self, name: Str, call: Call, outcome: Outcome) {
  expect @pending(name).first() == call
  expect @decided.get(call.id) == outcome
  @told[call.id] = outcome
}

fn built_on(rejected: Id, calls: [Call]) -> List<Call> {
  var found = List<Call>()
  for call in calls {
    if named_ids(call.command).any(id => id == rejected or found.any(other => other.id == id)) {
      found.push(call)
    }
  }

  found
}

pub fn Model.kept_by(self, name: Str) -> List<Kept> {
  @kept.filter(work => work.call.id.author == name).sorted_by(work => work.call.id.number)
}

fn Model.take_kept(edit self, id: Id) -> Kept {
  @kept.remove(@kept.find_where(work => work.call.id == id) else panic("{id} wasn't kept"))
}

fn Model.observe_refusal(self, author: Str, label: Str, reason: Str, version: Int) {
  // The model doesn't see messages, but none can have had a command that was given offline.
  if label.strip_prefix("cancel ")?.to_int() is some(wanted) {
    id = Id { author, number: wanted }
    if @pending(author).any(call => call.id == id) {
      expect reason == "that command has already been sent"
      expect not (@given_offline.get(author)?.has(id) else false)
    } else {
      expect reason == "that command can't be cancelled"
    }

    return
  }

  (number, way): (Int, Way<Name>) = match actions.parse(label.words().list()) {
    some(:discard(number)) => (number, :unchanged)
    some(:retry(number, way)) => (number, way)
    else => return
  }

  expect @refusal(Id { author, number }, way, version) == reason
}

fn Model.refusal(self, id: Id, way: Way<Name>, version: Int) -> Text? {
  work =
    @kept.first_where(work => work.call.id == id) else return "nothing is kept under that number"
  verb = work.call.label.words().list()[0]
  if (way is :named(_) and verb == "move")
      or (way is not :unchanged and not ["create", "add", "move"].has(verb)) {
    return "that command can't be retried that way"
  }

  if way is :into(name) and project_called(@view(id.author, version), name) is none {
    return "the project doesn't exist"
  }

  none
}

fn project_called(items: [Item], name: Str) -> Id? {
  items.first_where(item => item.parent is none and item.name == name)?.id
}

// Carries out a retry, and returns the lines that say what became of its commands.
fn Model.retry(edit self, id: Id, way: Way<Name>, version: Int) -> List<Text> {
  work = @take_kept(id)
  var waiting = [work.call] + work.dependents, lines = List<Text>()
  while not waiting.is_empty() {
    original = waiting.remove(0)
    items = @view(id.author, version)
    var ids = copy @meant[original.id]
    if original.id == id and way is :into(name) {
      project = project_called(items, name) else panic("no project {name}")
      if ids.pop() is none {
        @put_in_place(id, project, is_for_deletes: false)
        continue
      }

      ids.push(project)
    }

    new_name: Text? = if original.id == id and way is :named(name) { name } else { none }
    number = @next_number(id.author)
    command = pointed_at(original.command, ids, new_name, items)
    var call = Call { id: Id { author: id.author, number }, command, label: original.label }
    @seen[call.id] = @seen[original.id]
    if @objection(items, call) is some(reason) {
      dependents = built_on(original.id, waiting)
      waiting.retain(other => not dependents.has(other))
      @kept.push(Kept { call: original, cause: :refused(reason), dependents })
      lines.push("kept {original.id} `{original.label}`: {reason}")
      for other in dependents { lines.push("  kept with it: {other.id} `{other.label}`") }
    } else {
      call.label = wording(command, items)
      @add_call(call)
      @put_in_place(original.id, call.id, is_for_deletes: true)
      lines.push("queued {call.id} `{call.label}`, in place of {original.id}")
    }
  }

  lines
}

// A delete that's left out goes on meaning a project that will never exist.
fn Model.put_in_place(edit self, replaced: Id, stand_in: Id, is_for_deletes: Bool) {
  for call in @calls {
    if call.command is :delete_project(_) and not is_for_deletes { continue }
    @meant[call.id] = @meant[call.id].map(id => if id == replaced { stand_in } else { id })
  }
}

// The same kind of command, with these as its needed ids.
fn pointed_at(command: Command, ids: [Id], new_name: Text?, items: [Item]) -> Command {
  match command {
    :create_project(name) => :create_project(new_name else name)
    :delete_project(_) => :delete_project(ids[0])
    :add_task(_, title) => :add_task(ids[0], new_name else title)
    :assign(_, person) => :assign(seen_now(items, ids[0]), person)
    :release(_) => :release(seen_now(items, ids[0]))
    :finish(_) => :finish(seen_now(items, ids[0]))
    :move(_, _) => :move(seen_now(items, ids[0]), ids[1])
    :delete_task(_, seen_done_by) => :delete_task(seen_now(items, ids[0]), seen_done_by)
  }
}

// A task that isn't there has no project, but its command is refused before that matters.
fn seen_now(items: [Item], id: Id) -> TaskRef {
  TaskRef { id, seen_in: items.first_where(item => item.id == id)?.parent else id }
}

fn wording(command: Command, items: [Item]) -> Text {
  names = needed_ids(command).map(id => Text(row(items, item_with(items, id)).cut(' ').0))
  match command {
    :create_project(name) => "create {name}"
    :delete_project(_) | :delete_task(_, _) => "delete {names[0]}"
    :add_task(_, title) => "add {names[0]}/{title}"
    :assign(_, person) => "assign {names[0]} to {person}"
    :release(_) => "release {names[0]}"
    :finish(_) => "finish {names[0]}"
    :move(_, _) => "move {names[0]} to {names[1]}"
  }
}

fn redraw(edit rows: List<Text>, change: Str) {
  (before, after) = change[2..].cut_text(" -> ")
  if change.starts_with("+") { return rows.push(before) }

  _ = rows.remove(rows.find(before) else panic("{before} wasn't on the screen"))
  if after is some(new_row) { rows.push(new_row) }
}

// A screen has to show the server's list at that version, with the pending commands replayed on it.
fn Model.view(self, name: Str, version: Int) -> List<Item> {
  var items = @states[version]
  for call in @pending(name) { @carry_out(edit items, call) }
  items
}

pub fn Model.check_screen(self, name: Str, version: Int) {
  items = @view(name, version)
  shown: List<Text> = @screens.get(name) else []
  expect shown.sorted() == items.map(item => row(items, item)).sorted()
}

pub fn Model.check_kept(self, name: Str, kept: [Kept]) { expect kept == @kept_by(name) }

// At the end, every command has been decided, and its user was told the same outcome.
pub fn Model.check_finished(self) {
  expect @decided.size == @calls.size
  expect @told == @decided
}
