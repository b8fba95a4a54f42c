// Taking back a command that hasn't been sent.
part of client

// Takes back a pending command and those that depend on it, and keeps them. It's too late once the
// command has been sent, as the server may then accept it whatever the client does.
pub fn Client.cancel(edit self, number: Int) {
  claim if not any call in old @saved.pending { call.id.number == number } {
    fails Refusal.not_pending
  } else if not (old @saved.unsent).has(number) {
    fails Refusal.already_sent
  } else {
    succeeds
  }

  claim @saved.heard == old @saved.heard
  claim if succeeds { is_cancel_of(number, old @saved, @saved) } else { identical(self, old self) }

  at = @saved.pending.partition_point(call => call.id.number < number)
  if @saved.pending.get(at)?.id.number != number { fail Refusal.not_pending }
  if not @saved.unsent.has(number) { fail Refusal.already_sent }

  @saved.set_aside(at, :cancelled)
  @view = replay(@saved.confirmed, @saved.pending)
}

// Whether the pending command with this number has been set aside, and saved as cancelled.
spec fn is_cancel_of(number: Int, before: Disk, after: Disk) -> Bool {
  is_set_aside(number, :cancelled, before, after)
    and after.all_cancels == before.all_cancels + [number]
}
