// The lemmas behind the client's claims.
part of client

// The client and the server withdraw the same commands: the oldest one that has no verdict heads
// the withdrawn list if the server will withdraw it, and otherwise heads the queue.
proof fn oldest_comes_first(saved: Disk) {
  require count_from(saved.heard, saved.name) < saved.given.size

  spec oldest = saved.given[count_from(saved.heard, saved.name)]
  spec is_lost = saved.all_cancels.has(oldest.id.number) or is_doomed(oldest.command, saved.heard)
  claim if is_lost { saved.withdrawn.first() == oldest } else { saved.pending.first() == oldest }

  prove every id: Id {
    not (was_accepted(saved.heard, id) and has_failed(saved.heard, id))
  } by {
    verdict_is_final(saved.heard, id)
  }

  // The prover finds these two by itself, but they're the argument. Nothing is ahead of the oldest
  // command, so if it's pending, all that it needs was accepted, and if not, it was cancelled or
  // something failed.
  prove if saved.pending.has(oldest) { saved.pending.first() == oldest and not is_lost }

  // This is the other half of that argument.
  prove if saved.withdrawn.has(oldest) { saved.withdrawn.first() == oldest and is_lost }
}

// A rejected or cancelled command and its dependents are fit to join the withdrawn commands.
proof fn dependents_follow(saved: Disk, root: Call, dependents: [Call]) {
  require saved.pending.has(root)
  require dependents == saved.pending
    .filter(call => call != root)
    .filter(call => is_stranded(call, root.id, dependents))

  spec all = [root] + dependents
  claim is_oldest_first(dependents) and is_oldest_first(all)
  claim every call in all { saved.pending.has(call) and not saved.withdrawn.has(call) }
  claim every call in dependents {
    root.id.number < call.id.number and is_built_on(call, root.id, dependents)
  }

  prove every other in all { saved.pending.has(other) }
  prove every other in all { not was_accepted(saved.heard, other.id) } by {
    verdict_is_final(saved.heard, other.id)
  }

  prove every call in dependents {
    every other in all {
      if depends_on(call.command, other.id) { other.id.number < call.id.number }
    }
  }

  prove is_oldest_first(dependents)

  // Each link leads back to an earlier command, so the first dependent's is to the root.
  prove if dependents.size > 0 { root.id.number < dependents[0].id.number }
}

// What a rejection or a cancel leaves in the queue is in order, and has all that it depends on.
proof fn the_rest_stand(saved: Disk, root: Call, rest: [Call], dependents: [Call]) {
  require is_split(saved.pending.filter(call => call != root), root.id, rest, dependents)

  claim is_oldest_first(rest)
  claim every call in rest {
    every id: Id {
      if depends_on(call.command, id) { was_accepted(saved.heard, id) or is_ahead(id, call, rest) }
    }
  }

  prove is_oldest_first(saved.pending.filter(call => call != root))
  prove every call in rest {
    saved.pending.has(call) and not is_stranded(call, root.id, dependents)
  }

  prove every other in saved.pending { other == root or rest.has(other) or dependents.has(other) }
}

// Once a command and its dependents have left the queue, each command that has no verdict is still
// either pending or withdrawn. The root has a verdict if it was rejected, and otherwise is
// withdrawn.
proof fn none_is_lost(
  saved: Disk,
  root: Call,
  dependents: [Call],
  pending: [Call],
  withdrawn: [Call],
  heard: [Decision],
) {
  spec decided = count_from(heard, saved.name)
  spec was_decided = count_from(saved.heard, saved.name)

  require saved.pending.has(root)
  require is_split(saved.pending.filter(call => call != root), root.id, pending, dependents)
  require decided == was_decided or decided == was_decided + 1 == root.id.number
  require every call: Call {
    withdrawn.has(call)
      == (saved.withdrawn.has(call)
        or dependents.has(call)
        or (call == root and decided == was_decided))
  }

  claim every call in pending { is_undecided(call, saved.name, saved.given, heard) }
  claim every call in withdrawn { is_undecided(call, saved.name, saved.given, heard) }
  claim every at in decided..saved.given.size {
    pending.has(saved.given[at]) != withdrawn.has(saved.given[at])
  }

  prove every call: Call {
    saved.pending.has(call) == (call == root or pending.has(call) or dependents.has(call))
  }

  prove every call in pending { call != root and not dependents.has(call) }
  prove every call in dependents { call != root }
  prove every call in saved.pending { not saved.withdrawn.has(call) }
}

// The server will withdraw each of the withdrawn commands, now that the dependents are among them.
proof fn all_are_cut_off(
  saved: Disk,
  root: Call,
  dependents: [Call],
  withdrawn: [Call],
  heard: [Decision],
  cancels: [Int],
) {
  spec is_cancelled = cancels.has(root.id.number)

  require is_cancelled or has_failed(heard, root.id)
  require saved.heard.is_prefix_of(heard) and saved.all_cancels.is_prefix_of(cancels)
  require every call in dependents {
    root.id.number < call.id.number and is_built_on(call, root.id, dependents)
  }

  require every call: Call {
    withdrawn.has(call)
      == (saved.withdrawn.has(call) or dependents.has(call) or (call == root and is_cancelled))
  }

  claim every call in withdrawn { is_cut_off(call, withdrawn, heard, cancels) }

  still_cut_off(saved.withdrawn, saved.heard, withdrawn, heard, cancels)
  prove if is_cancelled { withdrawn.has(root) }
  prove every call in dependents { withdrawn.has(call) }
  prove every call in dependents { is_cut_off(call, withdrawn, heard, cancels) }
}

// A queue has no command twice.
proof fn leaves_the_others(calls: [Call], at: Int) {
  require is_oldest_first(calls) and 0 <= at < calls.size

  claim calls.filter(call => call != calls[at]) == calls[..at] + calls[at + 1..]
}

// There's only one way to put the pending and the withdrawn commands in order.
proof fn lists_the_undecided(saved: Disk, calls: [Call]) {
  require is_oldest_first(calls)
  require every call: Call {
    calls.has(call) == (saved.pending.has(call) or saved.withdrawn.has(call))
  }

  spec undecided = saved.given[count_from(saved.heard, saved.name)..]
  claim calls == undecided

  prove every call in calls { undecided.has(call) }
  same_members_sorted(calls, undecided, (a, b) => a.id.number < b.id.number)
}

// Commands stay cut off as long as each of them is still withdrawn, or has failed.
proof fn still_cut_off(
  calls: [Call],
  heard: [Decision],
  withdrawn: [Call],
  later: [Decision],
  cancels: [Int],
) {
  require every call in calls { is_cut_off(call, calls, heard, cancels) }
  require every call in calls { withdrawn.has(call) or has_failed(later, call.id) }
  require heard.is_prefix_of(later)

  claim every call in calls { is_cut_off(call, withdrawn, later, cancels) }
}

// A command is kept, retried or discarded at most once in all, and never while it's pending.
pub proof fn kept_at_most_once(saved: Disk) {
  claim every call: Call {
    saved.pending.count_of(call)
        + times_kept(call, saved.kept)
        + saved.retried.count_of(call)
        + saved.discarded.count_of(call)
      <= if is_among(call, saved.given) { 1 } else { 0 }
  }

  prove every call: Call {
    times_failed(call, saved.shown) <= times_reported(call, saved.shown)
      and times_failed(call, saved.notices) <= times_reported(call, saved.notices)
  }
}

// Keeping a command under its number doesn't overwrite anything.
proof fn number_is_free(call: Call, kept: Map<Int, Kept>, given: [Call]) {
  require every number, work in kept { work.call.id.number == number }
  require every other: Call { is_among(other, given) or times_kept(other, kept) == 0 }
  require is_among(call, given) and times_kept(call, kept) == 0

  claim not kept.has(call.id.number)
}

// The log is never ahead of a client, and stays right if a command that isn't in it is cancelled.
pub proof fn log_is_behind(saved: Disk, log: [Decision]) {
  require can_hear(saved, log)

  claim count_from(log, saved.name) <= saved.given.size
  claim every number: Int {
    if number > count_from(log, saved.name) {
      answers(log, saved.name, saved.given, saved.all_cancels + [number])
    }
  }

  verdict_is_final(log, Id { author: saved.name, number: saved.issued + 1 })
  prove every decision in log { decision.id.number <= count_from(log, decision.id.author) }
}

// Whatever else the server's log comes to have, it doesn't accept what a client has withdrawn.
pub proof fn never_accepts_withdrawn(saved: Disk, log: [Decision]) {
  require saved.heard.is_prefix_of(log) and is_in_order(log)
  require answers(log, saved.name, saved.given, saved.all_cancels)

  claim every call in saved.withdrawn { not was_accepted(log, call.id) }

  if log.size == saved.heard.size {
    prove every call in saved.withdrawn { not was_accepted(log, call.id) } by {
      verdict_is_final(log, call.id)
    }
  } else {
    spec before = log[..log.size - 1]
    spec last = log[log.size - 1]
    never_accepts_withdrawn(saved, before)
    prove every other in saved.withdrawn {
      if last.id.author == saved.name and other.id.number < last.id.number {
        has_failed(before, other.id)
      }
    } by {
      verdict_is_final(before, other.id)
    }
  }
}
