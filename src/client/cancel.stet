// Taking back a command that hasn't been sent.
part of client

pub table CancelRefusal | message: Str {
  not_pending           | "that command can't be cancelled"
  already_sent          | "that command has already been sent"
}

// Takes back a pending command and those that depend on it, and keeps them. It's too late once the
// command has been sent, as the server may then accept it whatever the client does.
pub fn Client.cancel(edit self, number: Int) {
  claim if not any call in old @saved.pending { call.id.number == number } {
    fails CancelRefusal.not_pending
  } else if not (old @saved.unsent).has(number) {
    fails CancelRefusal.already_sent
  } else {
    succeeds
  }

  claim if succeeds { is_cancel_of(number, old @saved, @saved) } else { identical(self, old self) }

  at = @saved.pending.partition_point(call => call.id.number < number)
  if @saved.pending.get(at)?.id.number != number { fail CancelRefusal.not_pending }
  if not @saved.unsent.has(number) { fail CancelRefusal.already_sent }

  @saved.take_back(at)
  @view = replay(@saved.confirmed, @saved.pending)
}

// Whether the command with this number has left the queue, with just those that depend on it, and
// they're kept under that number and in one new notice. Other kept work has to be as it was.
spec fn is_cancel_of(number: Int, before: Disk, after: Disk) -> Bool {
  after.kept.get(number) is some(work)
    and work.cause is :cancelled
    and before.pending.has(work.call)
    and is_split(
      before.pending.filter(call => call != work.call),
      work.call.id,
      after.pending,
      work.dependents,
    )
    and after.notices == before.notices + [:failed(work)]
    and after.all_cancels == before.all_cancels + [number]
    and every other, was in before.kept { after.kept.get(other) == was }
}

fn Disk.take_back(edit self, at: Int) {
  proved require 0 <= at < @pending.size

  claim is_cancel_of((old @pending)[at].id.number, old self, self)

  call = @pending.remove(at)
  proof leaves_the_others(old @pending, at)
  prove @pending == (old @pending).filter(other => other != call)
  dependents = remove_dependents(edit @pending, call.id)
  proof dependents_follow(old self, call, dependents)
  proof the_rest_stand(old self, call, @pending, dependents)
  merge(edit @withdrawn, [call] + dependents)
  _ = @undecided_cancels.edit_value(numbers => numbers.add(call.id.number))
  @all_cancels = proof_only(@all_cancels + [call.id.number])
  proof still_cut_off([call] + dependents, @heard, @withdrawn, @heard, @all_cancels)
  proof still_cut_off(old @withdrawn, @heard, @withdrawn, @heard, @all_cancels)
  proof kept_at_most_once(old self)
  proof number_is_free(call, @kept, @given)
  work = Kept { call, cause: :cancelled, dependents }
  @kept[call.id.number] = work
  @notices.push(:failed(work))
}
