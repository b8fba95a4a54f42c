// A client, which shows its user's commands at once and hears the verdicts later.
part proofs/client

import ./actions { Name, Way }
import ./board { Board, Reason, is_as_seen, is_located }
import ./commands { Call, Command, Id, depends_on }
import ./history {
  answers, count_from, has_failed, is_answer, is_board_after, is_doomed, is_in_order, is_made_by,
  is_safe, is_safe_after, verdict_is_final, was_accepted,
}
import ./kept {
  Kept, Outcome, Refusal, StandIns, is_renewal, queued_in, renew, resolve_way, times_in, times_kept,
  times_left, used_in,
}
import ./messages { Decision, Patch, Request, is_part_of, news }

// How one of the user's commands ended.
pub type Notice =
  | confirmed(Call)
  | rejected(Call, Reason, withdrawn: List<Call>)
  | cancelled(Call, dependents: List<Call>)

// All that a client saves. Each of the client's methods is one transaction on it.
pub type Disk {
  pub readonly name: Text,
  pub readonly issued: Size = 0,            // How many commands have been queued.
  pub readonly version: Size = 0,           // How many of the server's decisions have arrived.
  pub readonly confirmed: Board = Board(),  // The server's board at that version.
  pub readonly pending: List<Call> = [],    // The commands that have no verdict, oldest first.
  // These aren't replayed, but the server has yet to decide them.
  pub readonly withdrawn: List<Call> = [],
  // The numbers of those that a cancel named. The server works out which others go with them.
  pub readonly cancelled: Frozen<Set<Int>> = Frozen.of(Set()),
  pub readonly unsent: Set<Int> = Set(),  // The numbers of the commands that no message has had.
  pub readonly notices: List<Notice> = [],  // These wait here so that a crash can't lose them.
  pub readonly kept: Map<Int, Kept> = Map(),  // The work that didn't go through, by number.
  pub readonly stand_ins: StandIns = Map(),

  // These are only for the claims, and take no space.
  pub readonly heard: ProofOnly<List<Decision>> = proof_only([]),  // The decisions that arrived.
  pub readonly given: ProofOnly<List<Call>> = proof_only([]),  // Every command that was queued.
  pub readonly shown: ProofOnly<List<Notice>> = proof_only([]),  // The notices that were taken.
  pub readonly retried: ProofOnly<List<Call>> = proof_only([]),  // Those queued again or replaced.
  pub readonly discarded: ProofOnly<List<Call>> = proof_only([]),
  pub readonly cancels: ProofOnly<List<Int>> = proof_only([]),  // Every number that was cancelled.
}
  claim @version == @heard.size
  claim is_board_after(@confirmed, @heard) and is_made_by(@confirmed, @heard)

  // Commands are numbered 1, 2, 3 and so on, so an id is never used twice.
  claim @issued == @given.size
  claim every at, call in @given { call.id.author == @name and call.id.number == at + 1 }

  // Each command that has no verdict is either pending or withdrawn, and no other command is.
  claim is_in_order(@heard) and count_from(@heard, @name) <= @given.size
  claim every call in @pending { is_undecided(call, @name, @given, @heard) }
  claim every call in @withdrawn { is_undecided(call, @name, @given, @heard) }
  claim every at in count_from(@heard, @name)..@given.size {
    @pending.has(@given[at]) != @withdrawn.has(@given[at])
  }
  claim is_oldest_first(@pending) and is_oldest_first(@withdrawn)

  // A pending command depends only on ones that were accepted, or are pending ahead of it.
  claim every call in @pending {
    every id: Id {
      if depends_on(call.command, id) { was_accepted(@heard, id) or is_ahead(id, call, @pending) }
    }
  }

  claim every call in @withdrawn { is_cut_off(call, @withdrawn, @heard, @cancels) }

  // A cancelled command is never pending again, and is marked until the server has decided it.
  claim every number in @cancels { number <= @given.size }
  claim every call in @pending { not @cancels.has(call.id.number) }
  claim every number: Int {
    @cancelled.value.has(number) == (@cancels.has(number) and number > count_from(@heard, @name))
  }

  // Each command that the user gave is either pending or in just one notice, which is true.
  claim every call: Call {
    @pending.count_of(call) + times_reported(call, @shown) + times_reported(call, @notices)
      == if is_among(call, @given) { 1 } else { 0 }
  }

  claim every notice in @shown { is_true(notice, @heard, @withdrawn, @cancels) }
  claim every notice in @notices { is_true(notice, @heard, @withdrawn, @cancels) }

  // Each command that was rejected, withdrawn or cancelled is kept, or was retried or discarded.
  claim every call: Call {
    times_kept(call, @kept) + @retried.count_of(call) + @discarded.count_of(call)
      == times_failed(call, @shown) + times_failed(call, @notices)
  }

  claim every number, work in @kept { work.call.id.number == number }
  claim every _, stand_in in @stand_ins {
    if stand_in is :remade(id) { id.author == @name }
  }

spec fn times_failed(call: Call, notices: [Notice]) -> Int {
  notices.sum(notice => if notice is :confirmed(_) { 0 } else { mentions(notice, call) })
}

spec fn times_reported(call: Call, notices: [Notice]) -> Int {
  notices.sum(notice => mentions(notice, call))
}

spec fn mentions(notice: Notice, call: Call) -> Int {
  match notice {
    :confirmed(subject) => if subject == call { 1 } else { 0 }
    :rejected(subject, _, dependents) | :cancelled(subject, dependents) => dependents.count_of(call)
      + if subject == call { 1 } else { 0 }
  }
}

// Whether the notice has the server's verdict and reason. Each command that goes with a rejected or
// cancelled one has to be built on it, and to be withdrawn by the server, now or later.
spec fn is_true(notice: Notice, heard: [Decision], withdrawn: [Call], cancels: [Int]) -> Bool {
  match notice {
    :confirmed(call) => was_accepted(heard, call.id)
    :rejected(call, reason, dependents) => heard.has(Decision {
      id: call.id,
      verdict: :rejected(reason),
    })
      and every each in dependents {
        is_built_on(each, call.id, dependents) and is_withdrawn(each, heard, withdrawn)
      }
    :cancelled(call, dependents) => cancels.has(call.id.number)
      and is_withdrawn(call, heard, withdrawn)
      and every each in dependents {
        is_built_on(each, call.id, dependents) and is_withdrawn(each, heard, withdrawn)
      }
  }
}

spec fn is_withdrawn(call: Call, heard: [Decision], withdrawn: [Call]) -> Bool {
  withdrawn.has(call) or heard.has(Decision { id: call.id, verdict: :withdrawn })
}

// Whether the command depends on the rejected one, or on one of its dependents that came earlier.
spec fn is_built_on(call: Call, rejected: Id, dependents: [Call]) -> Bool {
  any id: Id {
    depends_on(call.command, id) and (id == rejected or is_ahead(id, call, dependents))
  }
}

// Whether the command was cancelled, or depends on one that failed or is withdrawn ahead of it.
spec fn is_cut_off(call: Call, withdrawn: [Call], heard: [Decision], cancels: [Int]) -> Bool {
  cancels.has(call.id.number) or any id: Id {
    depends_on(call.command, id) and (has_failed(heard, id) or is_ahead(id, call, withdrawn))
  }
}

spec fn is_undecided(call: Call, name: Text, given: [Call], heard: [Decision]) -> Bool {
  is_among(call, given) and call.id.number > count_from(heard, name)
}

// Whether the id is that of one of the calls, and one that was given before this call.
spec fn is_ahead(id: Id, call: Call, calls: [Call]) -> Bool {
  id.number < call.id.number and any other in calls { other.id == id }
}

// Whether the call is one of a client's commands, which are listed by number.
pub spec fn is_among(call: Call, given: [Call]) -> Bool {
  1 <= call.id.number <= given.size and given[call.id.number - 1] == call
}

spec fn is_oldest_first(calls: [Call]) -> Bool {
  every later in 0..calls.size {
    every earlier in 0..later { calls[earlier].id.number < calls[later].id.number }
  }
}

pub type Client {
  pub readonly saved: Disk,

  // These are in memory, and are worked out from what's saved after a crash.
  pub readonly view: Board,
  undecided: Frozen<List<Call>>,  // The pending and the withdrawn commands, which requests share.
}
  claim identical(replayed(@saved.confirmed, @saved.pending), some(@view))
  claim has_only(@view, @saved.confirmed, @saved.pending)
  claim @undecided.value == @saved.given[count_from(@saved.heard, @saved.name)..]

// Whether each project and task in the view is confirmed, or comes from a pending command.
spec fn has_only(view: Board, confirmed: Board, pending: [Call]) -> Bool {
  every id: Id {
    if view.has(id) {
      confirmed.has(id) or any call in pending { call.id == id }
    }
  }
}

// The board after these commands have been run in order. It's none only if memory would run out.
spec fn replayed(board: Board, calls: [Call]) -> Board? {
  last = calls.last() else return board
  (try replayed(board, calls[..calls.size - 1])).after(last.id, last.command)
}

// A command that no longer works has no effect, but the server may yet accept it.
fn replay(confirmed: Board, pending: [Call]) -> Board {
  claim identical(replayed(confirmed, pending), some(result))
  claim has_only(result, confirmed, pending)

  var view = confirmed
  for at, call in pending {
    invariant identical(replayed(confirmed, pending[..at]), some(view))
    invariant has_only(view, confirmed, pending[..at])

    view.run(call.id, call.command)
  }

  view
}

fn Disk.undecided(self) -> Frozen<List<Call>> {
  claim result.value == @given[count_from(@heard, @name)..]

  var calls = @pending
  merge(edit calls, @withdrawn)
  proof lists_the_undecided(self, calls)
  Frozen.of(calls)
}

pub fn Client.new(name: Str) -> Client {
  Client { saved: Disk { name }, view: Board(), undecided: Frozen.of([]) }
}

// Shows a command's effect and queues it. Fails with the reason if the view doesn't allow it.
fn Client.queue(edit self, command: Command, label: Str) -> Call {
  // Whether it's typed or retried, the server takes its word for where its user saw its task.
  proved require is_located(command, @view)

  call = Call { id: Id { author: @saved.name, number: @saved.issued + 1 }, command, label }
  if @view.run(call.id, command) is :refused(reason) { fail reason }

  // The prover can do without this, but then searches long for it in each caller.
  prove is_oldest_first(@saved.pending + [call])
  @saved.issued += 1
  @saved.given = proof_only(@saved.given + [call])
  @saved.pending.push(call)
  @saved.unsent.add(call.id.number)
  @undecided.edit_value(calls => calls.push(call))
  call
}

// Whether the new commands have joined the unsent ones, and no old one has.
spec fn only_adds_unsent(before: Disk, after: Disk) -> Bool {
  every number: Int {
    after.unsent.has(number)
      == (before.unsent.has(number) or before.given.size < number <= after.given.size)
  }
}

// Queues a command that the user has just typed.
pub fn Client.submit(edit self, command: Command, label: Str) -> Call {
  // The server takes a delete's word for what its user saw.
  proved require is_located(command, @view) and is_as_seen(command, @view)

  claim if succeeds {
    @saved.pending == old @saved.pending + [result]
      and result.command == command
      and result.label == label
  }

  // It has an id that no earlier command had.
  claim if succeeds {
    @saved.given == old @saved.given + [result]
      and every earlier in old @saved.given { earlier.id != result.id }
  }

  claim @saved.shown == old @saved.shown and @saved.notices == old @saved.notices
  claim only_adds_unsent(old @saved, @saved)
  claim if fails { identical(self, old self) }
  claim match (old @view).ruling(
    Id { author: @saved.name, number: old @saved.issued + 1 },
    command,
  ) {
    :allowed(_) => succeeds
    :refused(reason) => fails Reason(given) and given == reason
  }

  @queue(command, label)
}

// Asks about every command that has no verdict. It's safe to send this any number of times.
pub fn Client.request(self) -> Request {
  claim result.version == @saved.version
  claim result.calls.value == @saved.given[count_from(@saved.heard, @saved.name)..]
  claim every call in result.calls.value { says_if_cancelled(result, call, @saved) }

  // A client asks at each heartbeat, however long an outage lasts, so this mustn't copy the queue.
  claim never allocates

  Request { version: @saved.version, calls: @undecided, cancelled: @saved.cancelled }
}

// Whether the request asks for the command to be withdrawn just if a cancel named it.
pub spec fn says_if_cancelled(request: Request, call: Call, saved: Disk) -> Bool {
  request.cancelled.value.has(call.id.number) == saved.cancels.has(call.id.number)
}

// Saves that these commands are about to be sent. From then on, the server may accept them.
pub fn Client.mark_sent(edit self, calls: [Call]) {
  claim every number: Int {
    @saved.unsent.has(number)
      == ((old @saved.unsent).has(number) and every call in calls { call.id.number != number })
  }

  // Only an outage's first heartbeat should go through the queue.
  if @saved.unsent.is_empty() { return }

  for call in calls { @saved.unsent.swap_remove(call.id.number) }
}

// Whether the log is one that a server could have, given only this client's real commands.
pub spec fn can_hear(saved: Disk, log: [Decision]) -> Bool {
  is_in_order(log) and is_safe(log) and answers(log, saved.name, saved.given, saved.cancels)
}

// Rewinds to the server's state, brings that up to date, and replays what's still pending. It
// ignores a patch that has nothing new, or that has overtaken another, since a later request makes
// up for it.
pub fn Client.receive(edit self, patch: Patch) {
  proved require can_hear(@saved, @saved.heard + news(patch, @saved.version))

  // Whichever parts of the server's log arrive, in whatever order, the client holds the start of
  // it.
  claim every log: List<Decision> {
    if (old @saved.heard).is_prefix_of(log) and is_part_of(patch, log) {
      @saved.heard.is_prefix_of(log)
    }
  }

  // With the claims on Disk, this says what leaves the queue and what's reported.
  claim @saved.heard == old @saved.heard + news(patch, old @saved.version)
  claim @saved.name == old @saved.name and @saved.given == old @saved.given
  claim @saved.shown == old @saved.shown and (old @saved.notices).is_prefix_of(@saved.notices)
  claim @saved.version
    == if patch.from <= old @saved.version {
      max(old @saved.version, patch.from + patch.decisions.size)
    } else {
      old @saved.version
    }

  seen = @saved.version - patch.from
  if not (0 <= seen < patch.decisions.size) { return }

  for at in seen..patch.decisions.size {
    invariant @saved.heard == old @saved.heard + patch.decisions[seen..at]
    invariant (old @saved.notices).is_prefix_of(@saved.notices)

    @saved.learn(patch.decisions[at])
  }

  @view = replay(@saved.confirmed, @saved.pending)
  @undecided = @saved.undecided()
}

fn Disk.learn(edit self, decision: Decision) {
  proved require decision.id.number == count_from(@heard, decision.id.author) + 1
  proved require is_safe_after(@heard, decision)
    and is_answer(@heard, decision, @name, @given, @cancels)

  claim @heard == old @heard + [decision] and @name == old @name and @given == old @given

  // An accepted command leaves the queue and is reported, and others' verdicts leave the queue
  // alone.
  claim if decision.id.author != @name or decision.verdict is :withdrawn {
    @pending == old @pending and @notices == old @notices
  } else if decision.verdict is :accepted(_) {
    (old @pending)[0].id == decision.id
      and @pending == (old @pending)[1..]
      and @notices == old @notices + [:confirmed((old @pending)[0])]
  }

  // A rejection is reported in one notice, along with all that it takes out of the queue.
  claim if decision.id.author == @name and decision.verdict is :rejected(reason) {
    @notices.size == old @notices.size + 1
      and @notices[old @notices.size] is :rejected(call, reported, withdrawn)
      and call.id == decision.id
      and reported == reason
      and is_split((old @pending)[1..], decision.id, @pending, withdrawn)
  }

  prove if decision.id.author == @name {
    (if decision.verdict is :withdrawn { @withdrawn } else { @pending }).first()?.id == decision.id
  } by {
    oldest_comes_first(self)
  }

  @version += 1
  @heard = proof_only(@heard + [decision])
  if decision.verdict is :accepted(change) { @confirmed.apply(change) }
  if decision.id.author != @name { return }

  match decision.verdict {
    :accepted(_) => @notices.push(:confirmed(remove_oldest(edit @pending, decision.id)))
    :rejected(reason) => {
      call = remove_oldest(edit @pending, decision.id)
      dependents = remove_dependents(edit @pending, decision.id)
      proof dependents_are_cut_off(old self, decision, dependents)
      merge(edit @withdrawn, dependents)
      proof still_cut_off(dependents, @heard, @withdrawn, @heard, @cancels)
      proof still_cut_off(old @withdrawn, old @heard, @withdrawn, @heard, @cancels)
      proof kept_at_most_once(old self)
      proof number_is_free(call, @kept, @given)
      @kept[call.id.number] = Kept { call, reason, dependents }
      @notices.push(:rejected(call, reason, dependents))
    }
    // The cancel or the rejection that caused this came earlier, so the user has been told.
    :withdrawn => {
      _ = remove_oldest(edit @withdrawn, decision.id)
      _ = @cancelled.edit_value(numbers => numbers.swap_remove(decision.id.number))
      proof still_cut_off(old @withdrawn, old @heard, @withdrawn, @heard, @cancels)
    }
  }
}

// Adds the commands to a list, and keeps that in the order that they were given.
fn merge(edit calls: List<Call>, more: [Call]) {
  proved require is_oldest_first(calls) and is_oldest_first(more)
  proved require every a in calls {
    every b in more { a.id.number != b.id.number }
  }

  claim is_oldest_first(calls)
  claim every call: Call { calls.has(call) == ((old calls).has(call) or more.has(call)) }

  calls.extend(more)
  calls.sort_by_int(call => call.id.number)
}

// The server decides a client's commands in order, so a verdict is always for the oldest.
fn remove_oldest(edit calls: List<Call>, id: Id) -> Call {
  require calls.size > 0 and calls[0].id == id
  proved require calls.size > 0 and calls[0].id == id

  calls.remove(0)
}

// Whether `kept` and `withdrawn` are the commands of `before`, in order, and the withdrawn ones are
// just those that depend on the rejected command or on another withdrawn one.
spec fn is_split(before: [Call], rejected: Id, kept: [Call], withdrawn: [Call]) -> Bool {
  withdrawn == before.filter(call => is_stranded(call, rejected, withdrawn))
    and kept == before.filter(call => not is_stranded(call, rejected, withdrawn))
}

spec fn is_stranded(call: Call, rejected: Id, withdrawn: [Call]) -> Bool {
  depends_on(call.command, rejected)
    or any other in withdrawn { depends_on(call.command, other.id) }
}

// Removes and returns the commands that depend on a rejected one, directly or through each other.
fn remove_dependents(edit pending: List<Call>, rejected: Id) -> List<Call> {
  claim is_split(old pending, rejected, pending, result)
  claim every call: Call {
    pending.count_of(call) + result.count_of(call) == (old pending).count_of(call)
  }

  // Each pass follows one more link, as from a project to its task to the task's assignment.
  var found = List<Call>()
  loop {
    lost = Set.of([rejected] + found.map(call => call.id))
    prove every call in pending {
      call.command.needs_any(lost) == is_stranded(call, rejected, found)
    }

    dependents = pending.filter(call => call.command.needs_any(lost))
    if dependents == found {
      pending.retain(call => not call.command.needs_any(lost))
      return found
    }

    found = dependents
  }
}

pub table CancelRefusal | message: Str {
  not_pending           | "that command can't be cancelled"
  already_sent          | "that command has already been sent"
}

// Takes back a pending command and those that depend on it, and keeps them. It's too late once the
// command has been sent, as the server may then accept it whatever the client does.
pub fn Client.cancel(edit self, number: Int) {
  claim if not any call in old @saved.pending { call.id.number == number } {
    fails CancelRefusal.not_pending
  } else if not (old @saved.unsent).has(number) {
    fails CancelRefusal.already_sent
  } else {
    succeeds
  }

  claim if succeeds { is_cancel_of(number, old @saved, @saved) } else { identical(self, old self) }

  at = @saved.pending.partition_point(call => call.id.number < number)
  if @saved.pending.get(at)?.id.number != number { fail CancelRefusal.not_pending }
  if not @saved.unsent.has(number) { fail CancelRefusal.already_sent }

  @saved.take_back(at)
  @view = replay(@saved.confirmed, @saved.pending)
}

// Whether the command with this number has left the queue, with just those that depend on it, and
// they're kept under that number and in one new notice. Other kept work has to be as it was.
spec fn is_cancel_of(number: Int, before: Disk, after: Disk) -> Bool {
  after.kept.get(number) is some(work)
    and work.reason is :cancelled
    and before.pending.has(work.call)
    and is_split(
      before.pending.filter(call => call != work.call),
      work.call.id,
      after.pending,
      work.dependents,
    )
    and after.notices == before.notices + [:cancelled(work.call, work.dependents)]
    and after.cancels == before.cancels + [number]
    and every other, was in before.kept { after.kept.get(other) == was }
}

fn Disk.take_back(edit self, at: Int) {
  proved require 0 <= at < @pending.size

  claim is_cancel_of((old @pending)[at].id.number, old self, self)

  call = @pending.remove(at)
  proof leaves_the_others(old @pending, at)
  prove @pending == (old @pending).filter(other => other != call)
  dependents = remove_dependents(edit @pending, call.id)
  proof dependents_follow(old self, call, dependents)
  proof the_rest_stand(old self, call, @pending, dependents)
  merge(edit @withdrawn, [call] + dependents)
  _ = @cancelled.edit_value(numbers => numbers.add(call.id.number))
  @cancels = proof_only(@cancels + [call.id.number])
  proof still_cut_off([call] + dependents, @heard, @withdrawn, @heard, @cancels)
  proof still_cut_off(old @withdrawn, @heard, @withdrawn, @heard, @cancels)
  proof kept_at_most_once(old self)
  proof number_is_free(call, @kept, @given)
  @kept[call.id.number] = Kept { call, reason: :cancelled, dependents }
  @notices.push(:cancelled(call, dependents))
}

// Whether the client has this version of the server's log, and is waiting for no verdict.
pub fn Client.is_level_with(self, version: Size) -> Bool {
  claim result
    == (@saved.version == version and count_from(@saved.heard, @saved.name) == @saved.given.size)
  claim if result { identical(@view, @saved.confirmed) }

  @saved.version == version and @saved.pending.is_empty() and @saved.withdrawn.is_empty()
}

// Returns the notices that the user hasn't been shown, and forgets them.
pub fn Client.take_notices(edit self) -> List<Notice> {
  claim result == old @saved.notices and @saved.notices.is_empty()
  claim @saved.shown == old @saved.shown + result

  @saved.shown = proof_only(@saved.shown + @saved.notices)
  replace(edit @saved.notices, [])
}

// All the work that's kept, oldest first.
pub fn Client.list_kept(self) -> List<Kept> {
  @saved.kept.values().sorted_by(work => work.call.id.number)
}

// Forgets the work that's kept under this number, and returns it.
pub fn Client.discard(edit self, number: Int) -> Kept {
  claim succeeds == (old @saved.kept).has(number)
  claim if fails { identical(self, old self) }
  claim if succeeds {
    result == (old @saved.kept)[number]
      and @saved.discarded == old @saved.discarded + [result.call] + result.dependents
  }

  claim every other: Int {
    @saved.kept.get(other) == if other == number { none } else { (old @saved.kept).get(other) }
  }

  work = @saved.kept.swap_remove(number) else fail Refusal.not_kept
  @saved.discarded = proof_only(@saved.discarded + [work.call] + work.dependents)
  work
}

// Gives again the commands that are kept under this number, and says what became of them.
pub fn Client.retry(edit self, number: Int, way: Way<Name>) -> List<Outcome> {
  claim if fails { identical(self, old self) }
  claim if succeeds { @saved.given == old @saved.given + queued_in(result) }
  claim @saved.shown == old @saved.shown and @saved.heard == old @saved.heard
  claim only_adds_unsent(old @saved, @saved)
  claim @saved.name == old @saved.name

  // Each of the commands is either used up or still kept, and nothing else is used up.
  claim if succeeds {
    @saved.retried == old @saved.retried + used_in(result)
      and (old @saved.kept).get(number) is some(before)
      and every call: Call {
        used_in(result).count_of(call) + times_left(call, result) == times_in(before, call)
      }
  }

  claim @saved.discarded == old @saved.discarded

  // Retrying never lets a delete say that its user saw more than they first did.
  claim if succeeds {
    every outcome in result { sees_nothing_new(outcome) }
  }

  // Whatever has been put in whose place, a delete never passes to someone else's project.
  claim if succeeds {
    every outcome in result { spares_others_projects(outcome) }
  }

  work = @saved.kept.get(number) else fail Refusal.not_kept
  first_way = resolve_way(way, work.call.command, @view)

  // For each command that stays kept, `held` has the position of the outcome that it's in.
  var outcomes = List<Outcome>(), held = Map<Id, Int>()
  calls = [work.call] + work.dependents
  for index, call in calls {
    invariant every each: Call {
      used_in(outcomes).count_of(each) + times_left(each, outcomes) == calls[..index].count_of(each)
    }

    invariant @saved.given == old @saved.given + queued_in(outcomes)
    invariant only_adds_unsent(old @saved, @saved)
    invariant every outcome in outcomes { sees_nothing_new(outcome) }
    invariant every outcome in outcomes { spares_others_projects(outcome) }

    if call.command.needs().filter_map(id => held.get(id)).min() is some(at) {
      :kept(refused) = edit outcomes[at] else panic("only a refused command holds others back")
      refused.dependents.push(call)
      held[call.id] = at
    } else {
      outcome = @give_again(call, if index == 0 { first_way } else { :unchanged })
      if outcome is :kept(_) { held[call.id] = outcomes.size }
      outcomes.push(outcome)
    }
  }

  proof kept_at_most_once(old @saved)
  @saved.kept.swap_remove(number)
  keep_refused(edit @saved.kept, outcomes, proof_only(@saved.given))
  @saved.retried = proof_only(@saved.retried + used_in(outcomes))
  outcomes
}

spec fn sees_nothing_new(outcome: Outcome) -> Bool {
  if outcome is :queued(call, original) and call.command is :delete_task(_, seen_done_by) {
    original.command is :delete_task(_, seen_at_first) and seen_done_by == seen_at_first
  }
}

spec fn spares_others_projects(outcome: Outcome) -> Bool {
  if outcome is :queued(call, original) and call.command is :delete_project(project) {
    call.command == original.command or project.author == call.id.author
  }
}

// Puts each command that a retry's screen refused under its own number.
fn keep_refused(edit kept: Map<Int, Kept>, outcomes: [Outcome], given: ProofOnly<List<Call>>) {
  proved require every number, work in kept { work.call.id.number == number }
  proved require every call: Call {
    times_kept(call, kept) + times_left(call, outcomes) <= if is_among(call, given) { 1 } else { 0 }
  }

  claim every number, work in kept { work.call.id.number == number }
  claim every call: Call {
    times_kept(call, kept) == times_kept(call, old kept) + times_left(call, outcomes)
  }

  for at, outcome in outcomes {
    invariant every number, work in kept { work.call.id.number == number }
    invariant every call: Call {
      times_kept(call, kept) == times_kept(call, old kept) + times_left(call, outcomes[..at])
    }

    if outcome is :kept(refused) {
      proof number_is_free(refused.call, kept, given)
      kept[refused.call.id.number] = refused
    }
  }
}

// Queues one kept command as a new one, unless it gives way to a project or the view refuses it.
fn Client.give_again(edit self, original: Call, way: Way<Id>) -> Outcome {
  claim @saved.given == old @saved.given + queued_in([result])
  claim only_adds_unsent(old @saved, @saved)
  claim match result {
    :queued(call, used) => used == original
      and is_renewal(call.command, original.command, way, old @saved.stand_ins, old @view)
    :replaced(used, project) =>
      used == original and original.command is :create_project(_) and way == :into(project)
    :kept(work) =>
      work.call == original and work.dependents.is_empty() and identical(self, old self)
  }

  claim spares_others_projects(result)

  // Only a creation gets a stand-in, which is the one that's queued for it, or the user's choice.
  claim every id: Id {
    @saved.stand_ins.get(id) == match result {
      :queued(call, _)
        if id == original.id and original.command is :create_project(_) | :add_task(_, _) =>
          :remade(call.id)
      :replaced(_, project) if id == original.id => :merged(project)
      else => (old @saved.stand_ins).get(id)
    }
  }

  if original.command is :create_project(_) and way is :into(project) {
    @saved.stand_ins[original.id] = :merged(project)
    return :replaced(original, project)
  }

  call = {
    command = renew(original.command, way, @saved.stand_ins, @view)
    @queue(command, actions.describe(command, @view).label())
  } catch reason {
    return :kept(Kept { call: original, reason, dependents: [] })
  }

  if call.command is :create_project(_) | :add_task(_, _) {
    @saved.stand_ins[original.id] = :remade(call.id)
  }

  :queued(call, original)
}

pub fn Client.crash(take self) -> Disk {
  claim identical(result, old @saved)

  @saved
}

pub fn Disk.restart(take self) -> Client {
  claim identical(result.saved, old self)

  view = replay(@confirmed, @pending)
  undecided = @undecided()
  Client { saved: self, view, undecided }
}
