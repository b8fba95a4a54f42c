// The work that a client keeps for its user after a rejection.
import ./board { Reason }
import ./commands { Call }

// A command that was turned down, and the later ones that depend on it, oldest first.
pub data Kept { call: Call, reason: Reason, dependents: List<Call> }

// Why a step that names kept work does nothing.
pub table Refusal | message: Str {
  not_kept        | "nothing is kept under that number"
}
