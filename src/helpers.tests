import ./board { Board, Change, Reason }
import ./client { Kept, Notice }
import ./commands { Call, Command, Id, TaskRef }

pub fn ann(number: Int) -> Id { Id { author: "ann", number } }
pub fn bob(number: Int) -> Id { Id { author: "bob", number } }
pub fn seen(id: Id, project: Id) -> TaskRef { TaskRef { id, seen_in: project } }
pub fn call(id: Id, command: Command) -> Call { Call { id, command, label: "" } }

pub fn rejection(rejected: Call, reason: Reason, dependents: List<Call>) -> Notice {
  :failed(Kept { call: rejected, cause: :refused(reason), dependents })
}

pub fn board_of(changes: [Change]) -> Board {
  var built = Board()
  for change in changes { built.apply(change) }
  built
}
