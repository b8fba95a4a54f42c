// What retries have put in place of the projects and tasks whose creations failed.
part of client

// Each stand-in, under the id of what it replaced.
pub type StandIns = Map<Id, StandIn>

pub type StandIn =
  | remade(Id)  // The creation was queued again, perhaps with a new name.
  | merged(Id)  // Its user put their work into this project, which was already there.

fn StandIn.id(self) -> Id {
  match self {
    :remade(id) | :merged(id) => id
  }
}

// Follows the chain of what took this thing's place, since a stand-in may have been rejected and
// replaced in its turn. With `only_remakes`, it fails if `into` came anywhere in that chain.
//
// A stand-in was on the screen when it took its place, and nothing that's been replaced ever is, so
// the chain can't go round in a circle.
fn latest(id: Id, stand_ins: StandIns, only_remakes: Bool = false) -> Id {
  claim fails == (only_remakes and was_merged(id, stand_ins))
  claim if succeeds { is_latest(result, id, stand_ins) }
  claim if succeeds and only_remakes { result == id or is_remake(result, stand_ins) }

  var current = id
  spec var hops = Hops { count: 0 }
  while stand_ins.get(current) is some(next) {
    invariant hops.count >= 0 and current == followed(id, stand_ins, hops)
    invariant every earlier: Hops {
      if only_remakes and 0 <= earlier.count < hops.count {
        stand_ins.get(followed(id, stand_ins, earlier)) is some(:remade(_))
      }
    }

    if only_remakes and next is :merged(_) { fail Reason.no_project }
    current = next.id()
    spec hops = Hops { count: hops.count + 1 }
  }

  prove every later: Hops {
    if later.count >= hops.count { followed(id, stand_ins, later) == current }
  } by {
    stays_at_the_end(id, stand_ins, hops, later)
  }

  current
}

// A number of links in a chain. `any n: Int` only covers 64 bits, and nothing shows that a chain is
// that short, but an Int inside a `spec data` has no limit.
spec data Hops { count: Int }

// Where the chain has got to after this many links, or its end if it has fewer.
spec fn followed(id: Id, stand_ins: StandIns, hops: Hops) -> Id {
  decreases hops.count

  if hops.count <= 0 { return id }
  before = followed(id, stand_ins, Hops { count: hops.count - 1 })
  stand_ins.get(before)?.id() else before
}

proof fn stays_at_the_end(id: Id, stand_ins: StandIns, end: Hops, later: Hops) {
  require 0 <= end.count <= later.count and not stand_ins.has(followed(id, stand_ins, end))
  decreases later.count

  claim followed(id, stand_ins, later) == followed(id, stand_ins, end)

  if later.count > end.count {
    stays_at_the_end(id, stand_ins, end, Hops { count: later.count - 1 })
  }
}

spec fn is_remake(id: Id, stand_ins: StandIns) -> Bool {
  any _, stand_in in stand_ins { stand_in == :remade(id) }
}

// Whether `into` came at any point in the chain of what took this project's place.
spec fn was_merged(project: Id, stand_ins: StandIns) -> Bool {
  any hops: Hops {
    hops.count >= 0 and stand_ins.get(followed(project, stand_ins, hops)) is some(:merged(_))
  }
}

// Whether `found` is the thing itself or what took its place, however many times over, and hasn't
// been replaced.
spec fn is_latest(found: Id, id: Id, stand_ins: StandIns) -> Bool {
  not stand_ins.has(found) and any hops: Hops { found == followed(id, stand_ins, hops) }
}
