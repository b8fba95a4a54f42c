// The named commands that a user can give.

// Identifies a command by who gave it, and its place among that person's commands, from 1. A
// project or a task has the id of the command that created it, so a client can make one without
// asking the server, and an id that a command names also says which creation it depends on.
pub data Id { author: Text, number: Int }

pub Id is Ordered

pub Id is Shown {
  fn text(self) -> Text { "{@author}#{@number}" }
}

// A task, and the project that its user saw it in, which the command depends on too. A delete works
// only if the task is there. Any other command follows the task if that has since moved.
pub data TaskRef { id: Id, seen_in: Id }

pub type Command =
  | create_project(name: Text)
  | delete_project(project: Id)
  | add_task(project: Id, title: Text)
  | assign(task: TaskRef, person: Text)
  | release(task: TaskRef)
  | finish(task: TaskRef)
  | move(task: TaskRef, project: Id)
  | delete_task(task: TaskRef, seen_done_by: Text?)  // Who its user saw had finished it, if anyone.

// A command depends on the creation of each project and task that it names.
pub spec fn depends_on(command: Command, creation: Id) -> Bool {
  match command {
    :create_project(_) => false
    :delete_project(id) | :add_task(id, _) => id == creation
    :assign(task, _) | :release(task) | :finish(task) | :delete_task(task, _) =>
      task.id == creation or task.seen_in == creation
    :move(task, project) => task.id == creation or task.seen_in == creation or project == creation
  }
}

// This could search `needs()`, but each rejection or cancel asks it of the whole queue, and
// building those lists makes a run with a deep queue about a tenth slower. Their claims keep the
// two in step.
pub fn Command.needs_any(self, creations: Set<Id>) -> Bool {
  claim result == any creation in creations { depends_on(self, creation) }

  match self {
    :create_project(_) => false
    :delete_project(project) | :add_task(project, _) => creations.has(project)
    :assign(task, _) | :release(task) | :finish(task) | :delete_task(task, _) =>
      creations.has(task.id) or creations.has(task.seen_in)
    :move(task, project) =>
      creations.has(task.id) or creations.has(task.seen_in) or creations.has(project)
  }
}

// The creations that the command depends on.
pub fn Command.needs(self) -> List<Id> {
  claim every id: Id { result.has(id) == depends_on(self, id) }

  match self {
    :create_project(_) => []
    :delete_project(project) | :add_task(project, _) => [project]
    :assign(task, _) | :release(task) | :finish(task) | :delete_task(task, _) => [
      task.id,
      task.seen_in,
    ]
    :move(task, project) => [task.id, task.seen_in, project]
  }
}

// A command as it's queued and sent. The label is how its user put it, which is kept because the
// things that it names may be gone by the time that its verdict is explained.
pub data Call { id: Id, command: Command, label: Text }
