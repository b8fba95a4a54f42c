// How a client takes in the server's decisions.
part of client

// Whether the log is one that a server could have, given only this client's real commands.
pub spec fn can_hear(saved: Disk, log: [Decision]) -> Bool {
  is_in_order(log) and is_safe(log) and answers(log, saved.name, saved.given, saved.all_cancels)
}

// Rewinds to the server's state, brings that up to date, and replays what's still pending. It
// ignores a patch that has nothing new, or that has overtaken another, since a later request makes
// up for it.
pub fn Client.receive(edit self, patch: Patch) {
  proved require can_hear(@saved, @saved.heard + news(patch, @saved.version))

  // Whichever parts of the server's log arrive, in whatever order, the client holds the start of
  // it.
  claim every log: List<Decision> {
    if (old @saved.heard).is_prefix_of(log) and is_part_of(patch, log) {
      @saved.heard.is_prefix_of(log)
    }
  }

  // With the claims on Disk, this says what leaves the queue and what's reported.
  claim @saved.heard == old @saved.heard + news(patch, old @saved.version)
  claim @saved.name == old @saved.name and @saved.given == old @saved.given
  claim @saved.all_cancels == old @saved.all_cancels
  claim @saved.shown == old @saved.shown and (old @saved.notices).is_prefix_of(@saved.notices)
  claim @saved.version
    == if patch.from <= old @saved.version {
      max(old @saved.version, patch.from + patch.decisions.size)
    } else {
      old @saved.version
    }

  seen = @saved.version - patch.from
  if not (0 <= seen < patch.decisions.size) { return }

  for at in seen..patch.decisions.size {
    invariant @saved.heard == old @saved.heard + patch.decisions[seen..at]
    invariant @saved.all_cancels == old @saved.all_cancels
    invariant (old @saved.notices).is_prefix_of(@saved.notices)

    @saved.learn(patch.decisions[at])
  }

  @view = replay(@saved.confirmed, @saved.pending)
  @undecided = @saved.undecided()
}

fn Disk.learn(edit self, decision: Decision) {
  proved require decision.id.number == count_from(@heard, decision.id.author) + 1
  proved require is_safe_after(@heard, decision)
    and is_answer(@heard, decision, @name, @given, @all_cancels)

  claim @heard == old @heard + [decision] and @name == old @name and @given == old @given
  claim @all_cancels == old @all_cancels

  // An accepted command leaves the queue and is reported, and others' verdicts leave the queue
  // alone.
  claim if decision.id.author != @name or decision.verdict is :withdrawn {
    @pending == old @pending and @notices == old @notices
  } else if decision.verdict is :accepted(_) {
    (old @pending)[0].id == decision.id
      and @pending == (old @pending)[1..]
      and @notices == old @notices + [:confirmed((old @pending)[0])]
  }

  // A rejection is reported in one notice, along with all that it takes out of the queue.
  claim if decision.id.author == @name and decision.verdict is :rejected(reason) {
    @notices.size == old @notices.size + 1
      and @notices[old @notices.size] is :failed(work)
      and work.call.id == decision.id
      and work.cause == :refused(reason)
      and is_split((old @pending)[1..], decision.id, @pending, work.dependents)
  }

  prove if decision.id.author == @name {
    (if decision.verdict is :withdrawn { @withdrawn } else { @pending }).first()?.id == decision.id
  } by {
    oldest_comes_first(self)
  }

  if decision.id.author == @name and decision.verdict is :rejected(reason) {
    // The prover can do without this, but then searches long.
    proof leaves_the_others(@pending, 0)
    return @set_aside(0, :refused(reason))
  }

  @version += 1
  @heard = proof_only(@heard + [decision])
  if decision.verdict is :accepted(change) { @confirmed.apply(change) }
  if decision.id.author != @name { return }

  if decision.verdict is :withdrawn {
    // The cancel or the rejection that caused this came earlier, so the user has been told.
    _ = remove_oldest(edit @withdrawn, decision.id)
    _ = @undecided_cancels.edit_value(numbers => numbers.swap_remove(decision.id.number))
    proof still_cut_off(old @withdrawn, old @heard, @withdrawn, @heard, @all_cancels)
  } else {
    @notices.push(:confirmed(remove_oldest(edit @pending, decision.id)))
  }
}

// The server decides a client's commands in order, so a verdict is always for the oldest.
fn remove_oldest(edit calls: List<Call>, id: Id) -> Call {
  // The `proved require` makes each caller prove this. It never runs and removes no guard, so the
  // plain one is what lets the body do without its own.
  require calls.size > 0 and calls[0].id == id
  proved require calls.size > 0 and calls[0].id == id

  calls.remove(0)
}
