// What happens in a run, and how it's worded.
import ./actions { Name, Way, way_suffix }
import ./client { Kept, Notice, Outcome }
import ./commands { Call, Id }
import ./messages { Decision }

pub type Event =
  | queued(Call)
  | refused(label: Text, reason: Text)  // The command was turned down on the spot, and not queued.
  | redrawn(changes: List<Text>)
  | told(Notice)
  | listed(List<Kept>)
  | discarded(Kept)
  | retried(Id, Way<Name>, List<Outcome>)
  | decided(Decision)
  | crashed
  | restarted
  | went_offline
  | came_online

pub data Entry { time: Int, node: Text, event: Event }

pub fn Event.lines(self) -> List<Text> {
  match self {
    :queued(call) => ["queued {describe(call)}"]
    :refused(label, reason) => ["refused `{label}`: {reason}"]
    :redrawn(changes) => changes.map(change => "  {change}")
    :told(:confirmed(call)) => ["confirmed {describe(call)}"]
    :told(:rejected(call, reason, withdrawn)) => ["REJECTED {describe(call)}: {reason}"]
      + withdrawn.map(dependent => "  withdrawn with it: {describe(dependent)}")
    :told(:cancelled(call, dependents)) => ["cancelled {describe(call)}"]
      + dependents.map(dependent => "  cancelled with it: {describe(dependent)}")
    :listed(all) => if all.is_empty() { ["nothing is kept"] } else { all.flat_map(kept_lines) }
    :discarded(work) => ["discarded {describe(work.call)}"]
      + work.dependents.map(dependent => "  discarded with it: {describe(dependent)}")
    :retried(id, way, outcomes) =>
      ["retries {id}{way_suffix(way)}"] + outcomes.flat_map(outcome_lines)
    :decided(Decision { id, verdict: :accepted(_) }) => ["accepts {id}"]
    :decided(Decision { id, verdict: :rejected(reason) }) => ["rejects {id}: {reason}"]
    :decided(Decision { id, verdict: :withdrawn }) => ["withdraws {id}"]
    :crashed => ["crashes"]
    :restarted => ["restarts"]
    :went_offline => ["goes offline"]
    :came_online => ["comes online"]
  }
}

fn outcome_lines(outcome: Outcome) -> List<Text> {
  match outcome {
    :queued(call, original) => ["queued {describe(call)}, in place of {original.id}"]
    :replaced(_, _) => []
    :kept(work) => kept_lines(work)
  }
}

fn kept_lines(work: Kept) -> List<Text> {
  ["kept {describe(work.call)}: {work.reason}"]
    + work.dependents.map(dependent => "  kept with it: {describe(dependent)}")
}

fn describe(call: Call) -> Text { "{call.id} `{call.label}`" }
