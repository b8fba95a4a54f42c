// What the clients and the server send each other. Any message may be lost, repeated or overtaken.
import ./board { Change, Reason }
import ./commands { Call, Id }

pub type Verdict =
  | accepted(Change)
  | rejected(Reason)
  | withdrawn  // It was cancelled, or depends on a creation that wasn't accepted.

pub data Decision { id: Id, verdict: Verdict }

// Asks for these commands to be decided and, if it has a version, for the decisions since that. A
// version is a number of decisions, counted from the start of the server's log.
pub data Request {
  version: Size?,
  calls: Frozen<List<Call>>,
  cancelled: Frozen<Set<Int>> = Frozen.of(Set()),  // The numbers of those that are to be withdrawn.
}

// The part of the server's log that comes after version `from`. A command's verdict and its change
// travel together, so a client can't replay a command over a state that already includes it.
pub data Patch { from: Size, decisions: List<Decision> }

pub spec fn is_part_of(patch: Patch, log: [Decision]) -> Bool {
  end = patch.from + patch.decisions.size
  end <= log.size and patch.decisions == log[patch.from..end]
}

// What a patch adds for a client that has this version. One that has overtaken another adds
// nothing.
pub spec fn news(patch: Patch, version: Int) -> [Decision] {
  seen = version - patch.from
  if 0 <= seen < patch.decisions.size { patch.decisions[seen..] } else { [] }
}
