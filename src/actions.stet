// The steps that a user can take, and how they're read and worded.
import ./board { Board, Reason, is_as_seen, is_located }
import ./commands { Command, Id, TaskRef, depends_on }

// A slash separates a project from a task, and a space separates words.
pub type Name = Text where is_name(it)

fn is_name(text: Str) -> Bool {
  not text.is_empty()
    and text.chars.all(c => c != '/' and not c.is_space() and not c.is_unsafe_to_print())
}

pub data TaskPath { project: Name, title: Name }

pub TaskPath is Shown {
  fn text(self) -> Text { "{@project}/{@title}" }
}

// Anything that a user can type.
pub type Action =
  | give(TypedCommand)
  | cancel(Number)
  | list_kept
  | discard(Number)
  | retry(Number, Way<Name>)

// A command's place among its user's commands.
pub type Number = Int where 1 <= it <= 4_294_967_295

// How a retry changes its first command. A user gives the project by name, and a client by id.
pub type Way<Project> = unchanged | named(Name) | into(Project)

// A command as a user puts it, with names where a Command has ids.
pub type TypedCommand =
  | create(project: Name)
  | delete_project(project: Name)
  | add(TaskPath)
  | assign(TaskPath, person: Name)
  | release(TaskPath)
  | finish(TaskPath)
  | move(TaskPath, project: Name)
  | delete_task(TaskPath)

pub fn Action.label(self) -> Text {
  match self {
    :give(command) => command.label()
    :cancel(number) => "cancel {number}"
    :list_kept => "kept"
    :discard(number) => "discard {number}"
    :retry(number, way) => "retry {number}{way_suffix(way)}"
  }
}

// The words that follow a retry's number.
pub fn way_suffix(way: Way<Name>) -> Text {
  match way {
    :unchanged => ""
    :named(name) => " as {name}"
    :into(project) => " into {project}"
  }
}

pub fn TypedCommand.label(self) -> Text {
  match self {
    :create(project) => "create {project}"
    :delete_project(project) => "delete {project}"
    :add(path) => "add {path}"
    :assign(path, person) => "assign {path} to {person}"
    :release(path) => "release {path}"
    :finish(path) => "finish {path}"
    :move(path, project) => "move {path} to {project}"
    :delete_task(path) => "delete {path}"
  }
}

pub fn parse(words: [Str]) -> Action? {
  match words {
    ["cancel", number] => :cancel(try parse_number(number))
    ["kept"] => :list_kept
    ["discard", number] => :discard(try parse_number(number))
    ["retry", number] => :retry(try parse_number(number), :unchanged)
    ["retry", number, "as", name] => :retry(try parse_number(number), :named(try Name.of(name)))
    ["retry", number, "into", name] => :retry(try parse_number(number), :into(try Name.of(name)))
    else => :give(try parse_command(words))
  }
}

fn parse_number(digits: Str) -> Number? { Number.of(try digits.parse_digits(10)) }

fn parse_command(words: [Str]) -> TypedCommand? {
  match words {
    ["create", project] => :create(try Name.of(project))
    ["delete", path] if path.has('/') => :delete_task(try parse_path(path))
    ["delete", project] => :delete_project(try Name.of(project))
    ["add", path] => :add(try parse_path(path))
    ["assign", path, "to", person] => :assign(try parse_path(path), try Name.of(person))
    ["release", path] => :release(try parse_path(path))
    ["finish", path] => :finish(try parse_path(path))
    ["move", path, "to", project] => :move(try parse_path(path), try Name.of(project))
    else => none
  }
}

fn parse_path(word: Str) -> TaskPath? {
  (project, title) = word.cut('/')
  TaskPath { project: try Name.of(project), title: try Name.of(try title) }
}

// Looks the names up on the user's screen. This happens just once, so a replayed command still
// means what its user was looking at, even if someone else has since taken the name.
pub fn TypedCommand.resolve(self, view: Board) -> Command {
  // A command depends on each project and task that its user named, and on nothing else.
  claim if succeeds {
    every id: Id { depends_on(result, id) == is_named(id, self, view) }
  }

  claim if succeeds { is_located(result, view) and is_as_seen(result, view) }

  match self {
    :create(project) => :create_project(project)
    :delete_project(project) => :delete_project(find_project(view, project))
    :add(path) => :add_task(find_project(view, path.project), path.title)
    :assign(path, person) => :assign(find_task(view, path), person)
    :release(path) => :release(find_task(view, path))
    :finish(path) => :finish(find_task(view, path))
    :move(path, project) => :move(find_task(view, path), find_project(view, project))
    :delete_task(path) => {
      task = find_task(view, path)
      :delete_task(task, if view.tasks[task.id].status is :done(person) { person } else { none })
    }
  }
}

// Whether the user's words name this row of their screen. A task's path names its project too.
spec fn is_named(id: Id, typed: TypedCommand, view: Board) -> Bool {
  project = view.projects.get(id)
  match typed {
    :create(_) => false
    :delete_project(name) => project == name
    :add(path) => project == path.project
    :assign(path, _) | :release(path) | :finish(path) | :delete_task(path) =>
      project == path.project or is_at(path, view, id)
    :move(path, name) => project == path.project or is_at(path, view, id) or project == name
  }
}

pub fn find_project(view: Board, name: Str) -> Id {
  // It finds the only project of that name, and fails only if there's none.
  claim succeeds == any _, other in view.projects { other == name }
  claim if succeeds {
    every id: Id { (view.projects.get(id) == name) == (id == result) }
  }

  for id, other in view.projects {
    if other == name { return id }
  }

  fail Reason.no_project
}

spec fn is_at(path: TaskPath, view: Board, id: Id) -> Bool {
  view.tasks.get(id) is some(task)
    and task.title == path.title
    and view.projects.get(task.project) == path.project
}

fn find_task(view: Board, path: TaskPath) -> TaskRef {
  // It finds the only task at that path, and fails only if there's none.
  claim succeeds == any id: Id { is_at(path, view, id) }
  claim if succeeds {
    view.projects.get(result.seen_in) == path.project
      and every id: Id { is_at(path, view, id) == (id == result.id) }
  }

  project = find_project(view, path.project)
  for id, task in view.tasks {
    if task.title == path.title and task.project == project {
      return TaskRef { id, seen_in: project }
    }
  }

  fail Reason.no_task
}

// How a user would put the command now. It fails if something that it names isn't on their screen.
pub fn describe(command: Command, view: Board) -> TypedCommand {
  match command {
    :create_project(name) => :create(Name(name))
    :delete_project(project) => :delete_project(name_of(project, view))
    :add_task(project, title) =>
      :add(TaskPath { project: name_of(project, view), title: Name(title) })
    :assign(task, person) => :assign(path_of(task, view), Name(person))
    :release(task) => :release(path_of(task, view))
    :finish(task) => :finish(path_of(task, view))
    :move(task, project) => :move(path_of(task, view), name_of(project, view))
    :delete_task(task, _) => :delete_task(path_of(task, view))
  }
}

fn name_of(project: Id, view: Board) -> Name {
  Name(view.projects.get(project) else fail Reason.no_project)
}

fn path_of(target: TaskRef, view: Board) -> TaskPath {
  task = view.tasks.get(target.id) else fail Reason.no_task
  TaskPath { project: name_of(task.project, view), title: Name(task.title) }
}
