// Giving kept commands again.
part of client

// Gives again the commands that are kept under this number, and says what became of them.
pub fn Client.retry(edit self, number: Int, way: Way<Name>) -> List<Outcome> {
  claim if fails { identical(self, old self) }
  claim if succeeds { @saved.given == old @saved.given + queued_in(result) }
  claim @saved.shown == old @saved.shown and @saved.heard == old @saved.heard
  claim only_adds_unsent(old @saved, @saved)
  claim @saved.name == old @saved.name

  // Each of the commands is either used up or still kept, and nothing else is used up.
  claim if succeeds {
    @saved.retried == old @saved.retried + used_in(result)
      and (old @saved.kept).get(number) is some(before)
      and every call: Call {
        used_in(result).count_of(call) + times_left(call, result) == times_in(before, call)
      }
  }

  claim @saved.discarded == old @saved.discarded

  // Retrying never lets a delete say that its user saw more than they first did.
  claim if succeeds {
    every outcome in result { sees_nothing_new(outcome) }
  }

  // Whatever has been put in whose place, a delete never passes to someone else's project.
  claim if succeeds {
    every outcome in result { spares_others_projects(outcome) }
  }

  work = @saved.kept.get(number) else fail Refusal.not_kept
  first_way = resolve_way(way, work.call.command, @view)

  // For each command that stays kept, `held` has the position of the outcome that it's in.
  var outcomes = List<Outcome>(), held = Map<Id, Int>()
  calls = [work.call] + work.dependents
  for index, call in calls {
    invariant every each: Call {
      used_in(outcomes).count_of(each) + times_left(each, outcomes) == calls[..index].count_of(each)
    }

    invariant @saved.given == old @saved.given + queued_in(outcomes)
    invariant only_adds_unsent(old @saved, @saved)
    invariant every outcome in outcomes { sees_nothing_new(outcome) }
    invariant every outcome in outcomes { spares_others_projects(outcome) }

    if call.command.needs().filter_map(id => held.get(id)).min() is some(at) {
      :kept(refused) = edit outcomes[at] else panic("only a refused command holds others back")
      refused.dependents.push(call)
      held[call.id] = at
    } else {
      outcome = @give_again(call, if index == 0 { first_way } else { :unchanged })
      if outcome is :kept(_) { held[call.id] = outcomes.size }
      outcomes.push(outcome)
    }
  }

  proof kept_at_most_once(old @saved)
  @saved.kept.swap_remove(number)
  keep_refused(edit @saved.kept, outcomes, proof_only(@saved.given))
  @saved.retried = proof_only(@saved.retried + used_in(outcomes))
  outcomes
}

spec fn sees_nothing_new(outcome: Outcome) -> Bool {
  if outcome is :queued(call, original) and call.command is :delete_task(_, seen_done_by) {
    original.command is :delete_task(_, seen_at_first) and seen_done_by == seen_at_first
  }
}

spec fn spares_others_projects(outcome: Outcome) -> Bool {
  if outcome is :queued(call, original) and call.command is :delete_project(project) {
    call.command == original.command or project.author == call.id.author
  }
}

// Puts each command that a retry's screen refused under its own number.
fn keep_refused(edit kept: Map<Int, Kept>, outcomes: [Outcome], given: ProofOnly<List<Call>>) {
  proved require every number, work in kept { work.call.id.number == number }
  proved require every call: Call {
    times_kept(call, kept) + times_left(call, outcomes) <= if is_among(call, given) { 1 } else { 0 }
  }

  claim every number, work in kept { work.call.id.number == number }
  claim every call: Call {
    times_kept(call, kept) == times_kept(call, old kept) + times_left(call, outcomes)
  }

  for at, outcome in outcomes {
    invariant every number, work in kept { work.call.id.number == number }
    invariant every call: Call {
      times_kept(call, kept) == times_kept(call, old kept) + times_left(call, outcomes[..at])
    }

    if outcome is :kept(refused) {
      proof number_is_free(refused.call, kept, given)
      kept[refused.call.id.number] = refused
    }
  }
}

// Queues one kept command as a new one, unless it gives way to a project or the view refuses it.
fn Client.give_again(edit self, original: Call, way: Way<Id>) -> Outcome {
  claim @saved.given == old @saved.given + queued_in([result])
  claim only_adds_unsent(old @saved, @saved)
  claim match result {
    :queued(call, used) => used == original
      and is_renewal(call.command, original.command, way, old @saved.stand_ins, old @view)
    :replaced(used, project) =>
      used == original and original.command is :create_project(_) and way == :into(project)
    :kept(work) =>
      work.call == original and work.dependents.is_empty() and identical(self, old self)
  }

  claim spares_others_projects(result)

  // Only a creation gets a stand-in, which is the one that's queued for it, or the user's choice.
  claim every id: Id {
    @saved.stand_ins.get(id) == match result {
      :queued(call, _)
        if id == original.id and original.command is :create_project(_) | :add_task(_, _) =>
          :remade(call.id)
      :replaced(_, project) if id == original.id => :merged(project)
      else => (old @saved.stand_ins).get(id)
    }
  }

  if original.command is :create_project(_) and way is :into(project) {
    @saved.stand_ins[original.id] = :merged(project)
    return :replaced(original, project)
  }

  call = {
    command = renew(original.command, way, @saved.stand_ins, @view)
    @queue(command, actions.describe(command, @view).label())
  } catch reason {
    return :kept(Kept { call: original, reason, dependents: [] })
  }

  if call.command is :create_project(_) | :add_task(_, _) {
    @saved.stand_ins[original.id] = :remade(call.id)
  }

  :queued(call, original)
}
