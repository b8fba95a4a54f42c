import ./helpers { seen }

const launch = Id { author: "ann", number: 1 }
const website = Id { author: "ann", number: 2 }
const docs = Id { author: "ann", number: 3 }
const unknown = Id { author: "ann", number: 4 }
const launch_docs = seen(docs, launch)

// Two projects, with one task in the first.
fn sample(status: Status = :unclaimed) -> Board {
  Board {
    projects: Map.of_pairs([(launch, "Launch"), (website, "Website")]),
    tasks: Map.of_pairs([(docs, Task { project: launch, title: "Docs", status })]),
  }
}

// Runs one of bob's commands, and returns the reason if it's refused.
fn Board.attempt(edit self, command: Command, number: Int = 1) -> Reason? {
  :refused(reason) = @run(Id { author: "bob", number }, command) else return none
  reason
}

fn refusal(take board: Board, command: Command) -> Reason? { board.attempt(command) }

test "a task is assigned only if it's unclaimed" {
  var board = sample()
  expect board.attempt(:assign(launch_docs, "cy")) is none
  expect board == sample(:assigned("cy"))
  expect board.attempt(:assign(launch_docs, each("bob", "cy"))) == :assigned_to("cy")
  expect refusal(sample(:done("cy")), :assign(launch_docs, "bob")) == :finished_by("cy")
}

test "only its assignee releases or finishes a task" {
  command = each(Command.release(launch_docs), Command.finish(launch_docs))
  expect refusal(sample(), command) == :not_assigned
  expect refusal(sample(:assigned("cy")), command) == :assigned_to("cy")
  expect refusal(sample(:done("bob")), command) == :finished_by("bob")

  var board = sample(:assigned("bob"))
  expect board.attempt(command) is none
  expect board == sample(if command is :release(_) { :unclaimed } else { :done("bob") })
}

test "an unfinished task is deleted unless it's assigned to someone else" {
  expect refusal(sample(:assigned("cy")), :delete_task(launch_docs, none)) == :assigned_to("cy")
  var board = sample(each(Status.unclaimed, Status.assigned("bob")))
  expect board.attempt(:delete_task(launch_docs, none)) is none
  expect board.tasks.is_empty()
}

test "a finished task is deleted only by its finisher, or by someone who saw who that was" {
  finisher = each("bob", "cy")
  seen_done_by: Text? = each(none, some("bob"), some("cy"), some("dee"))
  var board = sample(:done(finisher))
  reason = board.attempt(:delete_task(launch_docs, seen_done_by))
  if finisher == "bob" or seen_done_by == "cy" {
    expect reason is none and board.tasks.is_empty()
  } else {
    expect reason == :finished_by("cy") and board == sample(:done("cy"))
  }
}

test "a task is deleted only where it was seen, and any other reason comes first" {
  delete = Command.delete_task(seen(docs, each(website, unknown)), none)
  status = each(Status.unclaimed, Status.assigned("bob"), Status.done("bob"))
  expect refusal(sample(status), delete) == :moved_to("Launch")
  expect refusal(sample(:assigned("cy")), delete) == :assigned_to("cy")
  expect refusal(sample(:done("cy")), delete) == :finished_by("cy")
  expect refusal(sample(:done("cy")), :delete_task(seen(docs, website), "cy"))
    == :moved_to("Launch")
}

test "only an empty project is deleted" {
  var board = sample()
  expect board.attempt(:delete_project(launch)) == :has_tasks
  expect board.attempt(:delete_project(website)) is none
  expect board.projects.keys() == [launch]
}

test "names are unique, and so are the titles in a project" {
  var board = sample()
  expect board.attempt(:create_project("Launch")) == :name_taken("Launch")
  expect board.attempt(:add_task(launch, "Docs")) == :title_taken("Docs")
  expect board.attempt(:create_project("Office"), 1) is none
  expect board.attempt(:add_task(website, "Docs"), 2) is none
  expect board.attempt(:move(launch_docs, each(launch, website)), 3) == :title_taken("Docs")
}

test "a task keeps its assignee when it moves" {
  var board = sample(:assigned("cy"))
  expect board.attempt(:move(launch_docs, website)) is none
  expect board.tasks[docs] == Task { project: website, title: "Docs", status: :assigned("cy") }
}

test "a command follows its task, even if the project that it was seen in has gone" {
  var board = sample()
  expect board.attempt(:move(launch_docs, website)) is none
  expect board.attempt(:delete_project(launch)) is none
  expect board.attempt(:assign(launch_docs, "cy")) is none
  expect board.tasks[docs] == Task { project: website, title: "Docs", status: :assigned("cy") }
}

test "a command that names something missing is refused" {
  on_project: List<Command> = [
    :delete_project(unknown),
    :add_task(unknown, "Logo"),
    :move(launch_docs, unknown),
  ]
  for command in on_project { expect refusal(sample(), command) == :no_project }

  on_task: List<Command> = [
    :assign(seen(unknown, launch), "bob"),
    :release(seen(unknown, launch)),
    :finish(seen(unknown, launch)),
    :move(seen(unknown, launch), launch),
    :delete_task(seen(unknown, launch), none),
  ]
  for command in on_task { expect refusal(sample(), command) == :no_task }
}

test "names and titles are compared exactly" {
  var board = sample()
  expect board.attempt(:create_project("launch"), 1) is none
  expect board.attempt(:add_task(launch, "docs"), 2) is none
}
