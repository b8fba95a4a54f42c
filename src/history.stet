// What a log of decisions means. These terms are only for the server's and the clients' claims.
import ./board { Board, Task }
import ./commands { Call, Command, Id, depends_on }
import ./messages { Decision }

pub spec fn count_from(log: [Decision], author: Text) -> Int {
  log.count(decision => decision.id.author == author)
}

// Each client's commands appear as 1, 2, 3 and so on, with no gaps and no repeats.
pub spec fn is_in_order(log: [Decision]) -> Bool {
  every at in 0..log.size {
    log[at].id.number == count_from(log[..at], log[at].id.author) + 1
  }
}

pub spec fn has_failed(log: [Decision], id: Id) -> Bool {
  log.any(decision => decision.id == id and decision.verdict is not :accepted(_))
}

pub spec fn was_accepted(log: [Decision], id: Id) -> Bool {
  log.any(decision => decision.id == id and decision.verdict is :accepted(_))
}

// Whether the command depends on one that was rejected or withdrawn.
pub spec fn is_doomed(command: Command, log: [Decision]) -> Bool {
  any id: Id { has_failed(log, id) and depends_on(command, id) }
}

// Whether the log decides only commands that this client gave, and withdraws just the doomed ones
// and those whose numbers a cancel named.
pub spec fn answers(log: [Decision], name: Text, given: [Call], cancels: [Int]) -> Bool {
  every at in 0..log.size { is_answer(log[..at], log[at], name, given, cancels) }
}

pub spec fn is_answer(
  log: [Decision],
  decision: Decision,
  name: Text,
  given: [Call],
  cancels: [Int],
) -> Bool {
  if decision.id.author == name {
    1 <= decision.id.number <= given.size
      and (decision.verdict is :withdrawn)
        == (cancels.has(decision.id.number)
          or is_doomed(given[decision.id.number - 1].command, log))
  }
}

// Whether each project and task on the board was made by a command that the log accepts.
pub spec fn is_made_by(board: Board, log: [Decision]) -> Bool {
  every id: Id {
    if board.has(id) { was_accepted(log, id) }
  }
}

// Whether the board is what the log's accepted changes add up to, with each applied once, in order.
pub spec fn is_board_after(board: Board, log: [Decision]) -> Bool {
  every id: Id {
    board.projects.get(id) == project_after(log, id) and board.tasks.get(id) == task_after(log, id)
  }
}

spec fn project_after(log: [Decision], id: Id) -> Text? {
  last = try log.last()
  match last.verdict {
    :accepted(:put_project(changed, name)) if changed == id => name
    :accepted(:remove_project(changed)) if changed == id => none
    else => project_after(log[..log.size - 1], id)
  }
}

spec fn task_after(log: [Decision], id: Id) -> Task? {
  last = try log.last()
  match last.verdict {
    :accepted(:put_task(changed, task)) if changed == id => task
    :accepted(:remove_task(changed)) if changed == id => none
    else => task_after(log[..log.size - 1], id)
  }
}

// Whether each accepted change in the log was safe to make on the board as it then stood.
pub spec fn is_safe(log: [Decision]) -> Bool {
  every at in 0..log.size { is_safe_after(log[..at], log[at]) }
}

pub spec fn is_safe_after(log: [Decision], decision: Decision) -> Bool {
  if decision.verdict is :accepted(change) {
    every board: Board {
      if is_board_after(board, log) {
        board.can_take(change) and board.adds_only(change, decision.id)
      }
    }
  }
}

// Boards that a log adds up to differ only in their maps' order, so one of them can stand for all.
pub proof fn stays_safe(log: [Decision], board: Board, decision: Decision) {
  require is_safe(log) and is_board_after(board, log)
  require if decision.verdict is :accepted(change) {
    board.can_take(change) and board.adds_only(change, decision.id)
  }

  claim is_safe(log + [decision])

  prove is_safe_after(log, decision)
}

// A command that's in the log is no later than its client's latest, and has just one verdict.
pub proof fn verdict_is_final(log: [Decision], id: Id) {
  require is_in_order(log)

  claim (was_accepted(log, id) or has_failed(log, id))
    == (1 <= id.number <= count_from(log, id.author))
  claim not (was_accepted(log, id) and has_failed(log, id))

  if log.size > 0 { verdict_is_final(log[..log.size - 1], id) }
}
