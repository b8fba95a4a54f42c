import ./commands { Call, Command, Id }

pub fn ann(number: Int) -> Id { Id { author: "ann", number } }
pub fn bob(number: Int) -> Id { Id { author: "bob", number } }
pub fn call(id: Id, command: Command) -> Call { Call { id, command, label: "" } }
