// The project list, and what each command does to it. The server and the clients share these rules.
import ./commands { Command, Id, TaskRef }

pub type Status = unclaimed | assigned(Text) | done(Text)
pub data Task { project: Id, title: Text, status: Status }

pub type Board {
  pub readonly projects: Map<Id, Text> = Map(),  // Each project's name.
  pub readonly tasks: Map<Id, Task> = Map(),
}
  // No task is without its project.
  claim every _, task in @tasks { @projects.has(task.project) }

  // No two projects share a name, and no two tasks in a project share a title.
  claim every id, name in @projects {
    every other_id, other in @projects { other_id == id or other != name }
  }

  claim every id, task in @tasks {
    every other_id, other in @tasks {
      other_id == id or other.project != task.project or other.title != task.title
    }
  }

pub fn Board.new() -> Board { Board {} }

// Whether a project or a task has this id.
pub spec fn Board.has(self, id: Id) -> Bool { @projects.has(id) or @tasks.has(id) }

// What a command did. A patch carries these, so a client never has to judge others' commands.
pub type Change = put_project(Id, Text) | remove_project(Id) | put_task(Id, Task) | remove_task(Id)

pub type Reason =
  | no_project
  | no_task
  | name_taken(Text)
  | title_taken(Text)
  | has_tasks
  | not_assigned
  | assigned_to(Text)
  | finished_by(Text)
  | moved_to(Text)

pub Reason is Shown {
  fn text(self) -> Text {
    match self {
      :no_project => "the project doesn't exist"
      :no_task => "the task doesn't exist"
      :name_taken(name) => "there's already a project called {name}"
      :title_taken(title) => "the project already has a task called {title}"
      :has_tasks => "the project still has tasks"
      :not_assigned => "the task isn't assigned to anyone"
      :assigned_to(person) => "the task is assigned to {person}"
      :finished_by(person) => "the task was finished by {person}"
      :moved_to(project) => "the task is now in {project}"
    }
  }
}

pub type Ruling = allowed(Change) | refused(Reason)

// Runs the command with this id, if the board allows it.
pub fn Board.run(edit self, id: Id, command: Command) -> ignorable Ruling {
  claim result == (old self).ruling(id, command)
  claim if result is :refused(_) { identical(self, old self) }

  // A task is assigned if, and only if, it's unclaimed.
  claim if command is :assign(target, person) {
    if (old @tasks).get(target.id)?.status == :unclaimed {
      result is :allowed(_) and @tasks.get(target.id)?.status == :assigned(person)
    } else {
      result is :refused(_)
    }
  }

  // Nobody else can take or delete a task that's assigned to someone, given that ids aren't reused.
  claim every target, task in old @tasks {
    if task.status is :assigned(person) and person != id.author and target != id {
      @tasks.get(target)?.status == :assigned(person)
    }
  }

  // This holds on the server and in a replay alike.
  claim removes_only_where_seen(command, old self, self)

  ruling = @ruling(id, command)
  if ruling is :allowed(change) { @apply(change) }
  ruling
}

// Whether any task that has gone was deleted by this command, from where its user saw it.
pub spec fn removes_only_where_seen(command: Command, before: Board, after: Board) -> Bool {
  every id, task in before.tasks {
    if not after.tasks.has(id) {
      command is :delete_task(target, _) and target.id == id and target.seen_in == task.project
    }
  }
}

// What `run` would leave, for claims to refer to. To a proof, it's none if memory would run out.
pub fn Board.after(self, id: Id, command: Command) -> Board? {
  var board = self
  board.run(id, command)
  board
}

// Whether the reason is true of the board, and is one that stops this person's command.
pub spec fn is_obstacle(reason: Reason, board: Board, author: Text, command: Command) -> Bool {
  match reason {
    :no_project => command is :delete_project(project) | :add_task(project, _) | :move(_, project)
      and not board.projects.has(project)
    :no_task => named_task(command) is some(task) and not board.tasks.has(task.id)
    :name_taken(name) => command is :create_project(wanted)
      and wanted == name
      and any _, other in board.projects { other == name }
    :title_taken(title) => match command {
      :add_task(project, wanted) => wanted == title and has_title(board, project, title)
      :move(task, project) =>
        board.tasks.get(task.id)?.title == title and has_title(board, project, title)
      else => false
    }
    :has_tasks => command is :delete_project(project)
      and any _, task in board.tasks { task.project == project }
    :not_assigned =>
      command is :release(task) | :finish(task) and board.tasks.get(task.id)?.status == :unclaimed
    :assigned_to(person) => command is :assign(task, _)
        | :release(task)
        | :finish(task)
        | :delete_task(task, _)
      and board.tasks.get(task.id)?.status == :assigned(person)
      and (command is :assign(_, _) or person != author)
    :finished_by(person) => match command {
      :assign(task, _) | :release(task) | :finish(task) =>
        board.tasks.get(task.id)?.status == :done(person)
      :delete_task(task, seen_done_by) => board.tasks.get(task.id)?.status == :done(person)
        and person != author
        and seen_done_by != person
      else => false
    }
    :moved_to(name) => command is :delete_task(target, _)
      and board.tasks.get(target.id) is some(task)
      and task.project != target.seen_in
      and board.projects.get(task.project) == name
  }
}

pub spec fn named_task(command: Command) -> TaskRef? {
  match command {
    :create_project(_) | :delete_project(_) | :add_task(_, _) => none
    :assign(task, _) | :release(task) | :finish(task) | :move(task, _) | :delete_task(task, _) =>
      task
  }
}

// Whether a command says truly which project its task is in, if that task is on this board.
pub spec fn is_located(command: Command, view: Board) -> Bool {
  if named_task(command) is some(target) and view.tasks.get(target.id) is some(task) {
    target.seen_in == task.project
  }
}

// Whether a delete says truly who has finished its task on this board, or that nobody has.
pub spec fn is_as_seen(command: Command, view: Board) -> Bool {
  if command is :delete_task(task, seen_done_by) {
    every person: Text {
      (seen_done_by == person) == (view.tasks.get(task.id)?.status == :done(person))
    }
  }
}

spec fn has_title(board: Board, project: Id, title: Text) -> Bool {
  any _, task in board.tasks { task.project == project and task.title == title }
}

// The change that a command asks for. It's none if that's to a task that isn't there.
pub spec fn intended_change(board: Board, id: Id, command: Command) -> Change? {
  match command {
    :create_project(name) => :put_project(id, name)
    :delete_project(project) => :remove_project(project)
    :add_task(project, title) => :put_task(id, Task { project, title, status: :unclaimed })
    :assign(task, person) =>
      :put_task(task.id, Task { ..try board.tasks.get(task.id), status: :assigned(person) })
    :release(task) =>
      :put_task(task.id, Task { ..try board.tasks.get(task.id), status: :unclaimed })
    :finish(task) =>
      :put_task(task.id, Task { ..try board.tasks.get(task.id), status: :done(id.author) })
    :move(task, project) => :put_task(task.id, Task { ..try board.tasks.get(task.id), project })
    :delete_task(task, _) => :remove_task(task.id)
  }
}

// Says what the command with this id would do to the board, or why it can't be done.
pub fn Board.ruling(self, id: Id, command: Command) -> Ruling {
  // A command is refused only for a true reason, and is allowed only if there's none.
  claim if result is :refused(reason) { is_obstacle(reason, self, id.author, command) }
  claim if result is :allowed(change) {
    intended_change(self, id, command) == change
      and every reason: Reason { not is_obstacle(reason, self, id.author, command) }
  }

  claim if result is :allowed(change) { @can_take(change) and @adds_only(change, id) }

  match command {
    :create_project(name) => {
      if @projects.any((_, other) => other == name) { return :refused(:name_taken(name)) }
      :allowed(:put_project(id, name))
    }
    :delete_project(project) => {
      if not @projects.has(project) { return :refused(:no_project) }
      if @tasks.any((_, task) => task.project == project) { return :refused(:has_tasks) }
      :allowed(:remove_project(project))
    }
    :add_task(project, title) => @placing(id, Task { project, title, status: :unclaimed })
    :assign(target, person) => {
      task = @tasks.get(target.id) else return :refused(:no_task)
      if task.status is not :unclaimed { return :refused(task.status.as_reason()) }
      :allowed(:put_task(target.id, Task { ..task, status: :assigned(person) }))
    }
    :release(target) => @ending_assignment(target.id, id.author, :unclaimed)
    :finish(target) => @ending_assignment(target.id, id.author, :done(id.author))
    :move(target, project) => {
      task = @tasks.get(target.id) else return :refused(:no_task)
      @placing(target.id, Task { ..task, project })
    }
    :delete_task(target, seen_done_by) => {
      task = @tasks.get(target.id) else return :refused(:no_task)
      match task.status {
        :assigned(person) if person != id.author => :refused(:assigned_to(person))
        :done(person) if person != id.author and seen_done_by != person =>
          :refused(:finished_by(person))
        _ if task.project != target.seen_in => :refused(:moved_to(@projects[task.project]))
        else => :allowed(:remove_task(target.id))
      }
    }
  }
}

// The ruling on putting a task into the project that it names.
fn Board.placing(self, id: Id, task: Task) -> Ruling {
  if not @projects.has(task.project) { return :refused(:no_project) }
  if @tasks.any((_, other) => other.title == task.title and other.project == task.project) {
    return :refused(:title_taken(task.title))
  }

  :allowed(:put_task(id, task))
}

// The ruling on releasing or finishing a task, which only its assignee may do.
fn Board.ending_assignment(self, id: Id, author: Str, status: Status) -> Ruling {
  task = @tasks.get(id) else return :refused(:no_task)
  if task.status != :assigned(author) { return :refused(task.status.as_reason()) }
  :allowed(:put_task(id, Task { ..task, status }))
}

// The reason to give when a command needed the task to have some other status.
fn Status.as_reason(self) -> Reason {
  match self {
    :unclaimed => :not_assigned
    :assigned(person) => :assigned_to(person)
    :done(person) => :finished_by(person)
  }
}

// Whether the change would leave every task in a project, and no name or title used twice.
pub spec fn Board.can_take(self, change: Change) -> Bool {
  match change {
    :put_project(_, name) => every _, other in @projects { other != name }
    :remove_project(id) => every _, task in @tasks { task.project != id }
    :put_task(id, task) => @projects.has(task.project) and every other_id, other in @tasks {
      other_id == id or other.project != task.project or other.title != task.title
    }
    :remove_task(_) => true
  }
}

// Whether anything that the change adds to the board has this id.
pub spec fn Board.adds_only(self, change: Change, id: Id) -> Bool {
  if change is :put_project(target, _) | :put_task(target, _) { target == id or @has(target) }
}

pub fn Board.apply(edit self, change: Change) {
  proved require @can_take(change)

  match change {
    :put_project(id, name) => @projects[id] = name
    :remove_project(id) => @projects.swap_remove(id)
    :put_task(id, task) => @tasks[id] = task
    :remove_task(id) => @tasks.swap_remove(id)
  }
}
