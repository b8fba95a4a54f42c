// How a board looks to a user: one row for each project, and one for each task.
import ./board { Board, Task }

fn task_path(board: Board, task: Task) -> Text { "{board.projects[task.project]}/{task.title}" }

fn task_row(board: Board, task: Task) -> Text {
  path = task_path(board, task)
  match task.status {
    :unclaimed => "{path} (unclaimed)"
    :assigned(person) => "{path} (assigned to {person})"
    :done(person) => "{path} (done by {person})"
  }
}

// Every row, with each project followed by its tasks.
pub fn rows(board: Board) -> List<Text> {
  var keyed = board.projects.map((_, name) => (name, "", name))
  for _, task in board.tasks {
    keyed.push((board.projects[task.project], task.title, task_row(board, task)))
  }

  keyed.sorted().map(((_, _, row)) => row)
}

// The rows that went (-), changed (~) and came (+), in that order. Rows are matched by id, so a
// project that gives way to someone else's of the same name goes, and the other comes.
pub fn changes(before: Board, after: Board) -> List<Text> {
  var removed = List<Text>(), changed = List<Text>(), added = List<Text>()
  for id, name in before.projects {
    if not after.projects.has(id) { removed.push("- {name}") }
  }

  for id, name in after.projects {
    if not before.projects.has(id) { added.push("+ {name}") }
  }

  for id, task in before.tasks {
    if not after.tasks.has(id) { removed.push("- {task_row(before, task)}") }
  }

  for id, task in after.tasks {
    if before.tasks.get(id) is some(was) {
      if was != task {
        changed.push("~ {task_row(before, was)} -> {task_row(after, task)}")
      }
    } else {
      added.push("+ {task_row(after, task)}")
    }
  }

  removed.sorted() + changed.sorted() + added.sorted()
}
