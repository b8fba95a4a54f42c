// The lemmas behind the client's claims.
part of client

// The client and the server withdraw the same commands: the oldest one that has no verdict heads
// the withdrawn list if the server will withdraw it, and otherwise heads the queue.
proof fn oldest_comes_first(saved: Disk) {
  require count_from(saved.heard, saved.name) < saved.given.size

  spec oldest = saved.given[count_from(saved.heard, saved.name)]
  spec is_lost = saved.all_cancels.has(oldest.id.number) or is_doomed(oldest.command, saved.heard)
  claim if is_lost { saved.withdrawn.first() == oldest } else { saved.pending.first() == oldest }

  prove every id: Id {
    not (was_accepted(saved.heard, id) and has_failed(saved.heard, id))
  } by {
    verdict_is_final(saved.heard, id)
  }

  // The prover finds these two by itself, but they're the argument. Nothing is ahead of the oldest
  // command, so if it's pending, all that it needs was accepted, and if not, it was cancelled or
  // something failed.
  prove if saved.pending.has(oldest) { saved.pending.first() == oldest and not is_lost }

  // This is the other half of that argument.
  prove if saved.withdrawn.has(oldest) { saved.withdrawn.first() == oldest and is_lost }
}

// What a rejection takes out of the queue is fit to join the withdrawn commands.
proof fn dependents_are_cut_off(saved: Disk, decision: Decision, dependents: [Call]) {
  require decision.verdict is :rejected(_) and saved.pending.size > 0
  require dependents
    == saved.pending[1..].filter(call => is_stranded(call, decision.id, dependents))

  claim is_oldest_first(dependents)
  claim every call in dependents { saved.pending.has(call) and not saved.withdrawn.has(call) }
  claim every call in dependents {
    is_cut_off(call, dependents, saved.heard + [decision], saved.all_cancels)
  }

  claim every call in dependents { is_built_on(call, decision.id, dependents) }

  prove every other in dependents { not was_accepted(saved.heard, other.id) } by {
    verdict_is_final(saved.heard, other.id)
  }

  prove every call in dependents {
    every other in dependents {
      if depends_on(call.command, other.id) { other.id.number < call.id.number }
    }
  }
}

// What a cancel takes out of the queue is fit to join the withdrawn commands.
proof fn dependents_follow(saved: Disk, cancelled: Call, dependents: [Call]) {
  require saved.pending.has(cancelled)
  require dependents == saved.pending
    .filter(call => call != cancelled)
    .filter(call => is_stranded(call, cancelled.id, dependents))

  spec all = [cancelled] + dependents
  claim is_oldest_first(all)
  claim every call in all { saved.pending.has(call) and not saved.withdrawn.has(call) }
  claim every call in all {
    is_cut_off(call, all, saved.heard, saved.all_cancels + [cancelled.id.number])
  }

  claim every call in dependents { is_built_on(call, cancelled.id, dependents) }

  prove every other in all { saved.pending.has(other) }
  prove every other in all { not was_accepted(saved.heard, other.id) } by {
    verdict_is_final(saved.heard, other.id)
  }

  prove every call in dependents {
    every other in all {
      if depends_on(call.command, other.id) { other.id.number < call.id.number }
    }
  }

  prove is_oldest_first(dependents)

  // Each link leads back to an earlier command, so the first dependent's is to the cancelled one.
  prove if dependents.size > 0 { cancelled.id.number < dependents[0].id.number }
}

// What a cancel leaves in the queue still has all that it depends on.
proof fn the_rest_stand(saved: Disk, cancelled: Call, rest: [Call], dependents: [Call]) {
  require is_split(saved.pending.filter(call => call != cancelled), cancelled.id, rest, dependents)

  claim every call in rest {
    every id: Id {
      if depends_on(call.command, id) { was_accepted(saved.heard, id) or is_ahead(id, call, rest) }
    }
  }

  prove every call in rest {
    saved.pending.has(call) and not is_stranded(call, cancelled.id, dependents)
  }

  prove every other in saved.pending {
    other == cancelled or rest.has(other) or dependents.has(other)
  }
}

// A queue has no command twice.
proof fn leaves_the_others(calls: [Call], at: Int) {
  require is_oldest_first(calls) and 0 <= at < calls.size

  claim calls.filter(call => call != calls[at]) == calls[..at] + calls[at + 1..]
}

// There's only one way to put the pending and the withdrawn commands in order.
proof fn lists_the_undecided(saved: Disk, calls: [Call]) {
  require is_oldest_first(calls)
  require every call: Call {
    calls.has(call) == (saved.pending.has(call) or saved.withdrawn.has(call))
  }

  spec undecided = saved.given[count_from(saved.heard, saved.name)..]
  claim calls == undecided

  prove every call in calls { undecided.has(call) }
  same_members_sorted(calls, undecided, (a, b) => a.id.number < b.id.number)
}

// Commands stay cut off as long as each of them is still withdrawn, or has failed.
proof fn still_cut_off(
  calls: [Call],
  heard: [Decision],
  withdrawn: [Call],
  later: [Decision],
  cancels: [Int],
) {
  require every call in calls { is_cut_off(call, calls, heard, cancels) }
  require every call in calls { withdrawn.has(call) or has_failed(later, call.id) }
  require heard.is_prefix_of(later)

  claim every call in calls { is_cut_off(call, withdrawn, later, cancels) }
}

// A command is kept, retried or discarded at most once in all, and never while it's pending.
pub proof fn kept_at_most_once(saved: Disk) {
  claim every call: Call {
    saved.pending.count_of(call)
        + times_kept(call, saved.kept)
        + saved.retried.count_of(call)
        + saved.discarded.count_of(call)
      <= if is_among(call, saved.given) { 1 } else { 0 }
  }

  prove every call: Call {
    times_failed(call, saved.shown) <= times_reported(call, saved.shown)
      and times_failed(call, saved.notices) <= times_reported(call, saved.notices)
  }
}

// Keeping a command under its number doesn't overwrite anything.
proof fn number_is_free(call: Call, kept: Map<Int, Kept>, given: [Call]) {
  require every number, work in kept { work.call.id.number == number }
  require every other: Call { is_among(other, given) or times_kept(other, kept) == 0 }
  require is_among(call, given) and times_kept(call, kept) == 0

  claim not kept.has(call.id.number)
}

// The log is never ahead of a client, and stays right if a command that isn't in it is cancelled.
pub proof fn log_is_behind(saved: Disk, log: [Decision]) {
  require can_hear(saved, log)

  claim count_from(log, saved.name) <= saved.given.size
  claim every number: Int {
    if number > count_from(log, saved.name) {
      answers(log, saved.name, saved.given, saved.all_cancels + [number])
    }
  }

  verdict_is_final(log, Id { author: saved.name, number: saved.issued + 1 })
  prove every decision in log { decision.id.number <= count_from(log, decision.id.author) }
}

// Whatever else the server's log comes to have, it doesn't accept what a client has withdrawn.
pub proof fn never_accepts_withdrawn(saved: Disk, log: [Decision]) {
  require saved.heard.is_prefix_of(log) and is_in_order(log)
  require answers(log, saved.name, saved.given, saved.all_cancels)

  claim every call in saved.withdrawn { not was_accepted(log, call.id) }

  if log.size == saved.heard.size {
    prove every call in saved.withdrawn { not was_accepted(log, call.id) } by {
      verdict_is_final(log, call.id)
    }
  } else {
    spec before = log[..log.size - 1]
    spec last = log[log.size - 1]
    never_accepts_withdrawn(saved, before)
    prove every other in saved.withdrawn {
      if last.id.author == saved.name and other.id.number < last.id.number {
        has_failed(before, other.id)
      }
    } by {
      verdict_is_final(before, other.id)
    }
  }
}
