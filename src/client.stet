// A client, which shows its user's commands at once and hears the verdicts later. This file has its
// view and its queue, and each of its other jobs has a part.
part client/disk, client/verdicts, client/cancel, client/kept, client/retry
part client/stand_ins, client/lemmas

import ./actions { Name, Way, find_project }
import ./board { Board, Reason, is_as_seen, is_located, named_task }
import ./commands { Call, Command, Id, TaskRef, depends_on }
import ./history {
  answers, count_from, has_failed, is_answer, is_board_after, is_doomed, is_in_order, is_made_by,
  is_safe, is_safe_after, verdict_is_final, was_accepted,
}
import ./messages { Decision, Patch, Request, is_part_of, news }

pub type Client {
  pub readonly saved: Disk,

  // These are in memory, and are worked out from what's saved after a crash.
  pub readonly view: Board,
  undecided: Frozen<List<Call>>,  // The pending and the withdrawn commands, which requests share.
}
  claim identical(replayed(@saved.confirmed, @saved.pending), some(@view))
  claim has_only(@view, @saved.confirmed, @saved.pending)
  claim @undecided.value == @saved.given[count_from(@saved.heard, @saved.name)..]

// Why a cancel, a discard or a retry does nothing.
pub table Refusal | message: Str {
  not_pending     | "that command can't be cancelled"
  already_sent    | "that command has already been sent"
  not_kept        | "nothing is kept under that number"
  wrong_way       | "that command can't be retried that way"
  no_project      | "the project doesn't exist"
}

pub Refusal is Shown {
  fn text(self) -> Text { @message }
}

// Whether each project and task in the view is confirmed, or comes from a pending command.
spec fn has_only(view: Board, confirmed: Board, pending: [Call]) -> Bool {
  every id: Id {
    if view.has(id) {
      confirmed.has(id) or any call in pending { call.id == id }
    }
  }
}

// The board after these commands have been run in order. It's none only if memory would run out.
spec fn replayed(board: Board, calls: [Call]) -> Board? {
  last = calls.last() else return board
  (try replayed(board, calls[..calls.size - 1])).after(last.id, last.command)
}

// A command that no longer works has no effect, but the server may yet accept it.
fn replay(confirmed: Board, pending: [Call]) -> Board {
  claim identical(replayed(confirmed, pending), some(result))
  claim has_only(result, confirmed, pending)

  var view = confirmed
  for at, call in pending {
    invariant identical(replayed(confirmed, pending[..at]), some(view))
    invariant has_only(view, confirmed, pending[..at])

    view.run(call.id, call.command)
  }

  view
}

fn Disk.undecided(self) -> Frozen<List<Call>> {
  claim result.value == @given[count_from(@heard, @name)..]

  var calls = @pending
  merge(edit calls, @withdrawn)
  proof lists_the_undecided(self, calls)
  Frozen.of(calls)
}

// Adds the commands to a list, and keeps that in the order that they were given.
fn merge(edit calls: List<Call>, more: [Call]) {
  proved require is_oldest_first(calls) and is_oldest_first(more)
  proved require every a in calls {
    every b in more { a.id.number != b.id.number }
  }

  claim is_oldest_first(calls)
  claim every call: Call { calls.has(call) == ((old calls).has(call) or more.has(call)) }

  calls.extend(more)
  calls.sort_by_int(call => call.id.number)
}

pub fn Client.new(name: Str) -> Client {
  Client { saved: Disk { name }, view: Board(), undecided: Frozen.of([]) }
}

// Shows a command's effect and queues it. Fails with the reason if the view doesn't allow it.
fn Client.queue(edit self, command: Command, label: Str) -> Call {
  // Whether it's typed or retried, the server takes its word for where its user saw its task.
  proved require is_located(command, @view)

  call = Call { id: Id { author: @saved.name, number: @saved.issued + 1 }, command, label }
  if @view.run(call.id, command) is :refused(reason) { fail reason }

  // The prover can do without this, but then searches long for it in each caller.
  prove is_oldest_first(@saved.pending + [call])
  @saved.issued += 1
  @saved.given = proof_only(@saved.given + [call])
  @saved.pending.push(call)
  @saved.unsent.add(call.id.number)
  @undecided.edit_value(calls => calls.push(call))
  call
}

// Whether the new commands have joined the unsent ones, and no old one has.
spec fn only_adds_unsent(before: Disk, after: Disk) -> Bool {
  every number: Int {
    after.unsent.has(number)
      == (before.unsent.has(number) or before.given.size < number <= after.given.size)
  }
}

// Queues a command that the user has just typed.
pub fn Client.submit(edit self, command: Command, label: Str) -> Call {
  // The server takes a delete's word for what its user saw.
  proved require is_located(command, @view) and is_as_seen(command, @view)

  claim if succeeds {
    @saved.pending == old @saved.pending + [result]
      and result.command == command
      and result.label == label
  }

  // It has an id that no earlier command had.
  claim if succeeds {
    @saved.given == old @saved.given + [result]
      and every earlier in old @saved.given { earlier.id != result.id }
  }

  claim @saved.shown == old @saved.shown and @saved.notices == old @saved.notices
  claim only_adds_unsent(old @saved, @saved)
  claim if fails { identical(self, old self) }
  claim match (old @view).ruling(
    Id { author: @saved.name, number: old @saved.issued + 1 },
    command,
  ) {
    :allowed(_) => succeeds
    :refused(reason) => fails Reason(given) and given == reason
  }

  @queue(command, label)
}

// Asks about every command that has no verdict. It's safe to send this any number of times.
pub fn Client.request(self) -> Request {
  claim result.version == @saved.version
  claim result.calls.value == @saved.given[count_from(@saved.heard, @saved.name)..]
  claim every call in result.calls.value { says_if_cancelled(result, call, @saved) }

  // A client asks at each heartbeat, however long an outage lasts, so this mustn't copy the queue.
  claim never allocates

  Request { version: @saved.version, calls: @undecided, cancelled: @saved.undecided_cancels }
}

// Whether the request asks for the command to be withdrawn just if a cancel named it.
pub spec fn says_if_cancelled(request: Request, call: Call, saved: Disk) -> Bool {
  request.cancelled.value.has(call.id.number) == saved.all_cancels.has(call.id.number)
}

// Saves that these commands are about to be sent. From then on, the server may accept them.
pub fn Client.mark_sent(edit self, calls: [Call]) {
  claim every number: Int {
    @saved.unsent.has(number)
      == ((old @saved.unsent).has(number) and every call in calls { call.id.number != number })
  }

  // Only an outage's first heartbeat should go through the queue.
  if @saved.unsent.is_empty() { return }

  for call in calls { @saved.unsent.swap_remove(call.id.number) }
}

// Whether the client has this version of the server's log, and is waiting for no verdict.
pub fn Client.is_level_with(self, version: Size) -> Bool {
  claim result
    == (@saved.version == version and count_from(@saved.heard, @saved.name) == @saved.given.size)
  claim if result { identical(@view, @saved.confirmed) }

  @saved.version == version and @saved.pending.is_empty() and @saved.withdrawn.is_empty()
}

// Returns the notices that the user hasn't been shown, and forgets them.
pub fn Client.take_notices(edit self) -> List<Notice> {
  claim result == old @saved.notices and @saved.notices.is_empty()
  claim @saved.shown == old @saved.shown + result

  @saved.shown = proof_only(@saved.shown + @saved.notices)
  replace(edit @saved.notices, [])
}

pub fn Client.crash(take self) -> Disk {
  claim identical(result, old @saved)

  @saved
}

pub fn Disk.restart(take self) -> Client {
  claim identical(result.saved, old self)

  view = replay(@confirmed, @pending)
  undecided = @undecided()
  Client { saved: self, view, undecided }
}
