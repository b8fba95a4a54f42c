// The lemmas behind the client's claims.
part of client

// The client and the server withdraw the same commands: the oldest one that has no verdict heads
// the withdrawn list if the server will withdraw it, and otherwise heads the queue.
proof fn oldest_comes_first(saved: Disk) {
  require count_from(saved.heard, saved.name) < saved.given.size

  spec oldest = saved.given[count_from(saved.heard, saved.name)]
  claim if is_doomed(oldest.command, saved.heard) {
    saved.withdrawn.first() == oldest
  } else {
    saved.pending.first() == oldest
  }

  prove every id: Id {
    not (was_accepted(saved.heard, id) and has_failed(saved.heard, id))
  } by {
    verdict_is_final(saved.heard, id)
  }

  // The prover finds these two by itself, but they're the argument. Nothing is ahead of the oldest
  // command, so if it's pending, all that it needs was accepted, and if not, something failed.
  prove if saved.pending.has(oldest) {
    saved.pending.first() == oldest and not is_doomed(oldest.command, saved.heard)
  }

  prove if saved.withdrawn.has(oldest) {
    saved.withdrawn.first() == oldest and is_doomed(oldest.command, saved.heard)
  }
}

// What a rejection takes out of the queue is fit to join the withdrawn commands.
proof fn dependents_are_cut_off(saved: Disk, decision: Decision, dependents: [Call]) {
  require decision.verdict is :rejected(_) and saved.pending.size > 0
  require dependents
    == saved.pending[1..].filter(call => is_stranded(call, decision.id, dependents))

  claim is_oldest_first(dependents)
  claim every call in dependents { saved.pending.has(call) and not saved.withdrawn.has(call) }
  claim every call in dependents { is_cut_off(call, dependents, saved.heard + [decision]) }
  claim every call in dependents { is_built_on(call, decision.id, dependents) }

  prove every call in dependents { saved.pending.has(call) }
  prove every other in dependents { not was_accepted(saved.heard, other.id) } by {
    verdict_is_final(saved.heard, other.id)
  }

  prove every call in dependents {
    every other in dependents {
      if depends_on(call.command, other.id) { other.id.number < call.id.number }
    }
  }
}

// There's only one way to put the pending and the withdrawn commands in order.
proof fn lists_the_undecided(saved: Disk, calls: [Call]) {
  require is_oldest_first(calls)
  require every call: Call {
    calls.has(call) == (saved.pending.has(call) or saved.withdrawn.has(call))
  }

  spec undecided = saved.given[count_from(saved.heard, saved.name)..]
  claim calls == undecided

  prove every call in calls { undecided.has(call) }
  same_members_sorted(calls, undecided, (a, b) => a.id.number < b.id.number)
}

// Commands stay cut off as long as each of them is still withdrawn, or has failed.
proof fn still_cut_off(calls: [Call], heard: [Decision], withdrawn: [Call], later: [Decision]) {
  require every call in calls { is_cut_off(call, calls, heard) }
  require every call in calls { withdrawn.has(call) or has_failed(later, call.id) }
  require heard.is_prefix_of(later)

  claim every call in calls { is_cut_off(call, withdrawn, later) }
}
