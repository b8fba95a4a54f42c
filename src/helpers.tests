import ./board { Board, Change }
import ./commands { Call, Command, Id }

pub fn ann(number: Int) -> Id { Id { author: "ann", number } }
pub fn bob(number: Int) -> Id { Id { author: "bob", number } }
pub fn call(id: Id, command: Command) -> Call { Call { id, command, label: "" } }

pub fn board_of(changes: [Change]) -> Board {
  var built = Board()
  for change in changes { built.apply(change) }
  built
}
