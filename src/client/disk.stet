// What a client saves, and the claims that always hold of it.
part of client

// How one of the user's commands ended.
pub type Notice =
  | confirmed(Call)
  | failed(Kept)  // It was rejected or cancelled, and took its dependents with it.

// All that a client saves. Each of the client's methods is one transaction on it.
pub type Disk {
  pub readonly name: Text,
  pub readonly issued: Size = 0,            // How many commands have been queued.
  pub readonly version: Size = 0,           // How many of the server's decisions have arrived.
  pub readonly confirmed: Board = Board(),  // The server's board at that version.
  pub readonly pending: List<Call> = [],    // The commands that have no verdict, oldest first.
  // These aren't replayed, but the server has yet to decide them.
  pub readonly withdrawn: List<Call> = [],
  // The numbers of those that a cancel named. The server works out which others go with them.
  pub readonly undecided_cancels: Frozen<Set<Int>> = Frozen.of(Set()),
  pub readonly unsent: Set<Int> = Set(),  // The numbers of the commands that no message has had.
  pub readonly notices: List<Notice> = [],  // These wait here so that a crash can't lose them.
  pub readonly kept: Map<Int, Kept> = Map(),  // The work that didn't go through, by number.
  pub readonly stand_ins: StandIns = Map(),

  // These are only for the claims, and take no space.
  pub readonly heard: ProofOnly<List<Decision>> = proof_only([]),  // The decisions that arrived.
  pub readonly given: ProofOnly<List<Call>> = proof_only([]),  // Every command that was queued.
  pub readonly shown: ProofOnly<List<Notice>> = proof_only([]),  // The notices that were taken.
  pub readonly retried: ProofOnly<List<Call>> = proof_only([]),  // Those queued again or replaced.
  pub readonly discarded: ProofOnly<List<Call>> = proof_only([]),
  // Every number that a cancel has ever named, whether or not the server has decided it since.
  pub readonly all_cancels: ProofOnly<List<Int>> = proof_only([]),
}
  claim @version == @heard.size
  claim is_board_after(@confirmed, @heard) and is_made_by(@confirmed, @heard)

  // Commands are numbered 1, 2, 3 and so on, so an id is never used twice.
  claim @issued == @given.size
  claim every at, call in @given { call.id.author == @name and call.id.number == at + 1 }

  // Each command that has no verdict is either pending or withdrawn, and no other command is.
  claim is_in_order(@heard) and count_from(@heard, @name) <= @given.size
  claim every call in @pending { is_undecided(call, @name, @given, @heard) }
  claim every call in @withdrawn { is_undecided(call, @name, @given, @heard) }
  claim every at in count_from(@heard, @name)..@given.size {
    @pending.has(@given[at]) != @withdrawn.has(@given[at])
  }
  claim is_oldest_first(@pending) and is_oldest_first(@withdrawn)

  // A pending command depends only on ones that were accepted, or are pending ahead of it.
  claim every call in @pending {
    every id: Id {
      if depends_on(call.command, id) { was_accepted(@heard, id) or is_ahead(id, call, @pending) }
    }
  }

  claim every call in @withdrawn { is_cut_off(call, @withdrawn, @heard, @all_cancels) }

  // A cancelled command is never pending again, and is marked until the server has decided it.
  claim every number in @all_cancels { number <= @given.size }
  claim every call in @pending { not @all_cancels.has(call.id.number) }
  claim every number: Int {
    @undecided_cancels.value.has(number)
      == (@all_cancels.has(number) and number > count_from(@heard, @name))
  }

  // Each command that the user gave is either pending or in just one notice, which is true.
  claim every call: Call {
    @pending.count_of(call) + times_reported(call, @shown) + times_reported(call, @notices)
      == if is_among(call, @given) { 1 } else { 0 }
  }

  claim every notice in @shown { is_true(notice, @heard, @withdrawn, @all_cancels) }
  claim every notice in @notices { is_true(notice, @heard, @withdrawn, @all_cancels) }

  // Each command that was rejected, withdrawn or cancelled is kept, or was retried or discarded.
  claim every call: Call {
    times_kept(call, @kept) + @retried.count_of(call) + @discarded.count_of(call)
      == times_failed(call, @shown) + times_failed(call, @notices)
  }

  claim every number, work in @kept { work.call.id.number == number }
  claim every _, stand_in in @stand_ins {
    if stand_in is :remade(id) { id.author == @name }
  }

spec fn times_failed(call: Call, notices: [Notice]) -> Int {
  notices.sum(notice => if notice is :confirmed(_) { 0 } else { mentions(notice, call) })
}

spec fn times_reported(call: Call, notices: [Notice]) -> Int {
  notices.sum(notice => mentions(notice, call))
}

spec fn mentions(notice: Notice, call: Call) -> Int {
  match notice {
    :confirmed(subject) => if subject == call { 1 } else { 0 }
    :failed(work) => times_in(work, call)
  }
}

// Whether the notice says what really became of its command. Each command that goes with a failed
// one has to be built on it, and to be withdrawn by the server, now or later.
spec fn is_true(notice: Notice, heard: [Decision], withdrawn: [Call], cancels: [Int]) -> Bool {
  match notice {
    :confirmed(call) => was_accepted(heard, call.id)
    :failed(Kept { call, cause, dependents }) => {
      is_real_cause = match cause {
        :refused(reason) => heard.has(Decision { id: call.id, verdict: :rejected(reason) })
        :cancelled => cancels.has(call.id.number) and is_withdrawn(call, heard, withdrawn)
      }

      is_real_cause and every each in dependents {
        is_built_on(each, call.id, dependents) and is_withdrawn(each, heard, withdrawn)
      }
    }
  }
}

spec fn is_withdrawn(call: Call, heard: [Decision], withdrawn: [Call]) -> Bool {
  withdrawn.has(call) or heard.has(Decision { id: call.id, verdict: :withdrawn })
}

// Whether the command depends on the root, or on one of the root's dependents that came earlier.
spec fn is_built_on(call: Call, root: Id, dependents: [Call]) -> Bool {
  any id: Id {
    depends_on(call.command, id) and (id == root or is_ahead(id, call, dependents))
  }
}

// Whether the command was cancelled, or depends on one that failed or is withdrawn ahead of it.
spec fn is_cut_off(call: Call, withdrawn: [Call], heard: [Decision], cancels: [Int]) -> Bool {
  cancels.has(call.id.number) or any id: Id {
    depends_on(call.command, id) and (has_failed(heard, id) or is_ahead(id, call, withdrawn))
  }
}

spec fn is_undecided(call: Call, name: Text, given: [Call], heard: [Decision]) -> Bool {
  is_among(call, given) and call.id.number > count_from(heard, name)
}

// Whether the id is that of one of the calls, and one that was given before this call.
spec fn is_ahead(id: Id, call: Call, calls: [Call]) -> Bool {
  id.number < call.id.number and any other in calls { other.id == id }
}

// Whether the call is one of a client's commands, which are listed by number.
pub spec fn is_among(call: Call, given: [Call]) -> Bool {
  1 <= call.id.number <= given.size and given[call.id.number - 1] == call
}

spec fn is_oldest_first(calls: [Call]) -> Bool {
  every later in 0..calls.size {
    every earlier in 0..later { calls[earlier].id.number < calls[later].id.number }
  }
}
