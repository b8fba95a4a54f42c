// What the clients and the server send each other. Any message may be lost, repeated or overtaken.
import ./board { Board, Change, Reason, Task }
import ./commands { Call, Id }

pub type Verdict =
  | accepted(Change)
  | rejected(Reason)
  | withdrawn  // It depends on a creation that wasn't accepted.

pub data Decision { id: Id, verdict: Verdict }

// Asks for these commands to be decided, and for the decisions that the client hasn't seen. A
// version is a number of decisions, counted from the start of the server's log.
pub data Request { version: Size, calls: List<Call> }

// The part of the server's log that comes after version `from`. A command's verdict and its change
// travel together, so a client can't replay a command over a state that already includes it.
pub data Patch { from: Size, decisions: List<Decision> }

pub spec fn is_part_of(patch: Patch, log: [Decision]) -> Bool {
  end = patch.from + patch.decisions.size
  end <= log.size and patch.decisions == log[patch.from..end]
}

// Whether the board is what the log's accepted changes add up to, with each applied once, in order.
pub spec fn is_board_after(board: Board, log: [Decision]) -> Bool {
  every id: Id {
    board.projects.get(id) == project_after(log, id) and board.tasks.get(id) == task_after(log, id)
  }
}

spec fn project_after(log: [Decision], id: Id) -> Text? {
  last = try log.last()
  match last.verdict {
    :accepted(:put_project(changed, name)) if changed == id => name
    :accepted(:remove_project(changed)) if changed == id => none
    else => project_after(log[..log.size - 1], id)
  }
}

spec fn task_after(log: [Decision], id: Id) -> Task? {
  last = try log.last()
  match last.verdict {
    :accepted(:put_task(changed, task)) if changed == id => task
    :accepted(:remove_task(changed)) if changed == id => none
    else => task_after(log[..log.size - 1], id)
  }
}
