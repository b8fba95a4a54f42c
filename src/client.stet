// A client, which shows its user's commands at once and hears the verdicts later.
import ./board { Board, Reason }
import ./commands { Call, Command, Id }
import ./messages { Decision, Patch, Request }

// How one of the user's commands ended.
pub type Notice = confirmed(Call) | rejected(Call, Reason)

// All that a client saves. Each of the client's methods is one transaction on it.
pub type Disk {
  pub readonly name: Text,
  pub readonly issued: Size = 0,             // How many commands have been queued.
  pub readonly version: Size = 0,            // How many of the server's decisions have arrived.
  pub readonly confirmed: Board = Board {},  // The server's board at that version.
  pub readonly pending: List<Call> = [],     // The commands that have no verdict, oldest first.
  pub readonly notices: List<Notice> = [],   // These wait here so that a crash can't lose them.
}

pub type Client { pub readonly saved: Disk, pub readonly view: Board }
  claim identical(replayed(@saved.confirmed, @saved.pending), some(@view))

// The board after these commands have been run in order. It's none only if memory would run out.
spec fn replayed(board: Board, calls: [Call]) -> Board? {
  last = calls.last() else return board
  (try replayed(board, calls[..calls.size - 1])).after(last.id, last.command)
}

// A command that no longer works has no effect, but the server may yet accept it.
fn replay(confirmed: Board, pending: [Call]) -> Board {
  claim identical(replayed(confirmed, pending), some(result))

  var view = confirmed
  for at, call in pending {
    invariant identical(replayed(confirmed, pending[..at]), some(view))

    view.run(call.id, call.command)
  }

  view
}

pub fn Client.new(name: Str) -> Client { Client { saved: Disk { name }, view: Board {} } }

// Shows a command's effect and queues it. Fails with the reason if the view doesn't allow it.
pub fn Client.submit(edit self, command: Command, label: Str) -> Call {
  claim if succeeds {
    @saved.pending == old @saved.pending + [result] and result.command == command
  }

  claim if fails { identical(self, old self) }

  call = Call { id: Id { author: @saved.name, number: @saved.issued + 1 }, command, label }
  if @view.run(call.id, command) is :refused(reason) { fail reason }
  @saved.issued += 1
  @saved.pending.push(call)
  call
}

// Asks about every command that has no verdict. It's safe to send this any number of times.
pub fn Client.request(self) -> Request {
  Request { version: @saved.version, calls: @saved.pending }
}

// Rewinds to the server's state, brings that up to date, and replays what's still pending. It
// ignores a patch that has nothing new, or that has overtaken another, since a later request makes
// up for it.
pub fn Client.receive(edit self, patch: Patch) {
  seen = @saved.version - patch.from
  if not (0 <= seen < patch.decisions.size) { return }

  for decision in patch.decisions[seen..] { @saved.learn(decision) }
  @view = replay(@saved.confirmed, @saved.pending)
}

fn Disk.learn(edit self, decision: Decision) {
  @version += 1
  if decision.verdict is :accepted(change) { @confirmed.apply(change) }
  if decision.id.author != @name { return }

  match decision.verdict {
    :accepted(_) => @notices.push(:confirmed(remove_oldest(edit @pending, decision.id)))
    :rejected(reason) => @notices.push(:rejected(remove_oldest(edit @pending, decision.id), reason))
    :withdrawn => _ = remove_oldest(edit @pending, decision.id)
  }
}

// The server decides a client's commands in order, so a verdict is always for the oldest.
fn remove_oldest(edit calls: List<Call>, id: Id) -> Call {
  require calls.size > 0 and calls[0].id == id

  calls.remove(0)
}

// Returns the notices that the user hasn't been shown, and forgets them.
pub fn Client.take_notices(edit self) -> List<Notice> { replace(edit @saved.notices, []) }

pub fn Client.crash(self) -> Disk { @saved }

pub fn Disk.restart(self) -> Client {
  claim identical(result.saved, self)

  Client { saved: self, view: replay(@confirmed, @pending) }
}
