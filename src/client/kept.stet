// The work that a client keeps for its user after a rejection or a cancel.
part of client

// A command that was turned down or cancelled, and the later ones that depend on it, oldest first.
pub data Kept { call: Call, cause: Cause, dependents: List<Call> }

pub type Cause =
  | refused(Reason)  // The server rejected it or, in a retry, the view didn't allow it.
  | cancelled

pub Cause is Shown {
  fn text(self) -> Text {
    match self {
      :refused(reason) => reason.text()
      :cancelled => "it was cancelled"
    }
  }
}

spec fn times_in(work: Kept, call: Call) -> Int {
  work.dependents.count_of(call) + if work.call == call { 1 } else { 0 }
}

spec fn times_kept(call: Call, kept: Map<Int, Kept>) -> Int {
  kept.values().sum(work => times_in(work, call))
}

// Takes the pending command at this position out of the queue, with those that depend on it.
// They're kept under its number, and its user gets one notice of them all. The cause is saved in
// the same transaction, as a decision that has arrived or as a cancel to send.
fn Disk.set_aside(edit self, at: Int, cause: Cause) {
  proved require 0 <= at < @pending.size

  // The server can only have rejected the oldest command that has no verdict.
  proved require if cause is :refused(_) {
    at == 0 and @pending[at].id.number == count_from(@heard, @name) + 1
  }

  spec id = (old @pending)[at].id
  claim is_set_aside(id.number, cause, old self, self)
  claim match cause {
    :refused(reason) => @heard == old @heard + [Decision { id, verdict: :rejected(reason) }]
      and @all_cancels == old @all_cancels
    :cancelled => @heard == old @heard and @all_cancels == old @all_cancels + [id.number]
  }

  call = @pending.remove(at)
  proof leaves_the_others(old @pending, at)
  prove @pending == (old @pending).filter(other => other != call)
  dependents = remove_dependents(edit @pending, call.id)
  proof dependents_follow(old self, call, dependents)
  proof the_rest_stand(old self, call, @pending, dependents)

  // The server has yet to decide the dependents, and the command too if it's cancelled.
  match cause {
    :refused(reason) => {
      @version += 1
      @heard = proof_only(@heard + [Decision { id: call.id, verdict: :rejected(reason) }])
      merge(edit @withdrawn, dependents)
    }
    :cancelled => {
      _ = @undecided_cancels.edit_value(numbers => numbers.add(call.id.number))
      @all_cancels = proof_only(@all_cancels + [call.id.number])
      merge(edit @withdrawn, [call] + dependents)
    }
  }

  proof none_is_lost(old self, call, dependents, @pending, @withdrawn, @heard)
  proof all_are_cut_off(old self, call, dependents, @withdrawn, @heard, @all_cancels)
  proof kept_at_most_once(old self)
  proof number_is_free(call, @kept, @given)
  work = Kept { call, cause, dependents }
  @kept[call.id.number] = work
  @notices.push(:failed(work))
}

// Whether the command with this number has left the queue, with just those that depend on it, and
// they're kept under that number and in one new notice. Other kept work has to be as it was.
spec fn is_set_aside(number: Int, cause: Cause, before: Disk, after: Disk) -> Bool {
  after.kept.get(number) is some(work)
    and work.cause == cause
    and before.pending.has(work.call)
    and is_split(
      before.pending.filter(call => call != work.call),
      work.call.id,
      after.pending,
      work.dependents,
    )
    and after.notices == before.notices + [:failed(work)]
    and every other, was in before.kept { after.kept.get(other) == was }
}

// Removes and returns the commands that depend on the root, directly or through each other. The
// root is the command that was rejected or cancelled.
fn remove_dependents(edit pending: List<Call>, root: Id) -> List<Call> {
  claim is_split(old pending, root, pending, result)
  claim every call: Call {
    pending.count_of(call) + result.count_of(call) == (old pending).count_of(call)
  }

  // Each pass follows one more link, as from a project to its task to the task's assignment.
  var found = List<Call>()
  loop {
    lost = Set.of([root] + found.map(call => call.id))
    prove every call in pending {
      call.command.needs_any(lost) == is_stranded(call, root, found)
    }

    dependents = pending.filter(call => call.command.needs_any(lost))
    if dependents == found {
      pending.retain(call => not call.command.needs_any(lost))
      return found
    }

    found = dependents
  }
}

// Whether `remaining` and `dependents` are the commands of `before`, in order, and the dependents
// are just those that depend on the root or on another dependent.
spec fn is_split(before: [Call], root: Id, remaining: [Call], dependents: [Call]) -> Bool {
  dependents == before.filter(call => is_stranded(call, root, dependents))
    and remaining == before.filter(call => not is_stranded(call, root, dependents))
}

spec fn is_stranded(call: Call, root: Id, dependents: [Call]) -> Bool {
  depends_on(call.command, root) or any other in dependents { depends_on(call.command, other.id) }
}

// All the work that's kept, oldest first.
pub fn Client.list_kept(self) -> List<Kept> {
  @saved.kept.values().sorted_by(work => work.call.id.number)
}

// Forgets the work that's kept under this number, and returns it.
pub fn Client.discard(edit self, number: Int) -> Kept {
  claim succeeds == (old @saved.kept).has(number)
  claim if fails { identical(self, old self) }
  claim if succeeds {
    result == (old @saved.kept)[number]
      and @saved.discarded == old @saved.discarded + [result.call] + result.dependents
  }

  claim every other: Int {
    @saved.kept.get(other) == if other == number { none } else { (old @saved.kept).get(other) }
  }

  work = @saved.kept.swap_remove(number) else fail Refusal.not_kept
  @saved.discarded = proof_only(@saved.discarded + [work.call] + work.dependents)
  work
}
