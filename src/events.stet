// What happens in a run, and how it's worded.
import ./actions { Name, Way, way_suffix }
import ./client { Kept, Notice, Outcome }
import ./commands { Call, Id }
import ./messages { Decision }

pub type Event =
  | queued(Call)
  | refused(label: Text, reason: Text)  // The command was turned down on the spot, and not queued.
  | redrawn(changes: List<Text>)
  | told(Notice)
  | listed(List<Kept>)
  | discarded(Kept)
  | retried(Id, Way<Name>, List<Outcome>)
  | decided(Decision)
  | crashed
  | restarted
  | went_offline
  | came_online

pub data Entry { time: Int, node: Text, event: Event }

pub fn Event.lines(self) -> List<Text> {
  match self {
    :queued(call) => ["queued {describe(call)}"]
    :refused(label, reason) => ["refused `{label}`: {reason}"]
    :redrawn(changes) => changes.map(change => "  {change}")
    :told(:confirmed(call)) => ["confirmed {describe(call)}"]
    :told(:failed(work)) => failure_lines(work)
    :listed(all) => if all.is_empty() { ["nothing is kept"] } else { all.flat_map(kept_lines) }
    :discarded(work) => ["discarded {describe(work.call)}"] + dependent_lines(work, "discarded")
    :retried(id, way, outcomes) =>
      ["retries {id}{way_suffix(way)}"] + outcomes.flat_map(outcome_lines)
    :decided(Decision { id, verdict: :accepted(_) }) => ["accepts {id}"]
    :decided(Decision { id, verdict: :rejected(reason) }) => ["rejects {id}: {reason}"]
    :decided(Decision { id, verdict: :withdrawn }) => ["withdraws {id}"]
    :crashed => ["crashes"]
    :restarted => ["restarts"]
    :went_offline => ["goes offline"]
    :came_online => ["comes online"]
  }
}

fn failure_lines(work: Kept) -> List<Text> {
  match work.cause {
    :refused(reason) =>
      ["REJECTED {describe(work.call)}: {reason}"] + dependent_lines(work, "withdrawn")
    :cancelled => ["cancelled {describe(work.call)}"] + dependent_lines(work, "cancelled")
  }
}

fn outcome_lines(outcome: Outcome) -> List<Text> {
  match outcome {
    :queued(call, original) => ["queued {describe(call)}, in place of {original.id}"]
    :replaced(_, _) => []
    :kept(work) => kept_lines(work)
  }
}

fn kept_lines(work: Kept) -> List<Text> {
  ["kept {describe(work.call)}: {work.cause}"] + dependent_lines(work, "kept")
}

fn dependent_lines(work: Kept, verb: Str) -> List<Text> {
  work.dependents.map(dependent => "  {verb} with it: {describe(dependent)}")
}

fn describe(call: Call) -> Text { "{call.id} `{call.label}`" }
