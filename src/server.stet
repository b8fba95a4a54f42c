// The server, which has the last word. All that it saves is a log of its decisions.
import ./board { Board, removes_only_where_seen }
import ./commands { Call, Id }
import ./history {
  count_from, has_failed, is_board_after, is_doomed, is_in_order, is_made_by, is_safe, stays_safe,
  verdict_is_final,
}
import ./messages { Decision, Patch, Verdict, is_part_of }

pub type Server {
  pub readonly log: List<Decision> = [],

  // These are in memory, and are worked out from the log after a crash.
  pub readonly board: Board = Board(),
  decided: Map<Text, Int> = Map(),  // How many of each client's commands have been decided.
  failed: Set<Id> = Set(),          // The commands that were rejected or withdrawn.
}
  claim is_in_order(@log) and is_safe(@log)
  claim every author: Text { (@decided.get(author) else 0) == count_from(@log, author) }
  claim is_board_after(@board, @log) and is_made_by(@board, @log)
  claim every id: Id { @failed.has(id) == has_failed(@log, id) }

// What's left of a server that has crashed.
pub type Disk { pub readonly log: List<Decision> }
  claim is_in_order(@log) and is_safe(@log)

pub fn Server.new() -> Server { Server {} }

// Decides a command if it's the next one from its client. An earlier one has been decided already,
// and a later one has overtaken another, and will be sent again.
pub fn Server.decide(edit self, call: Call, is_cancelled: Bool) {
  claim if call.id.number == count_from(old @log, call.id.author) + 1 {
    @log.size == old @log.size + 1
      and (old @log).is_prefix_of(@log)
      and @log[old @log.size].id == call.id
  } else {
    identical(self, old self)
  }

  // It's withdrawn if, and only if, it was cancelled or depends on something that was rejected or
  // withdrawn.
  claim if @log.size > old @log.size {
    (@log[old @log.size].verdict is :withdrawn)
      == (is_cancelled or is_doomed(call.command, old @log))
  }

  // Any other verdict is the board's ruling, with its change or its reason.
  claim if @log.size > old @log.size {
    match @log[old @log.size].verdict {
      :accepted(change) => (old @board).ruling(call.id, call.command) == :allowed(change)
      :rejected(reason) => (old @board).ruling(call.id, call.command) == :refused(reason)
      :withdrawn => true
    }
  }

  // Whatever the call is, it can't take or delete a task that's assigned to someone else.
  claim every id, task in old @board.tasks {
    if task.status is :assigned(person) and person != call.id.author {
      @board.tasks.get(id)?.status == :assigned(person)
    }
  }

  // A finished task stays so, unless it's deleted by its finisher or by someone who saw who that
  // was.
  claim every id, task in old @board.tasks {
    if task.status is :done(person) and @board.tasks.get(id)?.status != :done(person) {
      call.command is :delete_task(target, seen_done_by)
        and target.id == id
        and (call.id.author == person or seen_done_by == person)
    }
  }

  claim removes_only_where_seen(call.command, old @board, @board)

  if not @is_due(call.id) { return }

  proof verdict_is_final(@log, call.id)

  verdict: Verdict = if is_cancelled or call.command.needs_any(@failed) {
    :withdrawn
  } else {
    match @board.run(call.id, call.command) {
      :allowed(change) => :accepted(change)
      :refused(reason) => :rejected(reason)
    }
  }

  proof stays_safe(@log, old @board, Decision { id: call.id, verdict })
  if verdict is not :accepted(_) { @failed.add(call.id) }
  @decided[call.id.author] = call.id.number
  @log.push(Decision { id: call.id, verdict })
}

pub fn Server.is_due(self, id: Id) -> Bool { id.number == (@decided.get(id.author) else 0) + 1 }

pub fn Server.patch_since(self, version: Size) -> Patch {
  require version <= @log.size

  claim is_part_of(result, @log) and result.from == version and result.decisions == @log[version..]

  Patch { from: version, decisions: copy @log[version..] }
}

pub fn Server.crash(take self) -> Disk {
  claim result.log == old @log

  Disk { log: @log }
}

pub fn Disk.restart(take self) -> Server {
  claim result.log == old @log

  var board = Board(), decided = Map<Text, Int>(), failed = Set<Id>()
  for at, decision in @log {
    invariant every author: Text {
      (decided.get(author) else 0) == count_from(@log[..at], author)
    }

    invariant is_board_after(board, @log[..at]) and is_made_by(board, @log[..at])
    invariant every id: Id { failed.has(id) == has_failed(@log[..at], id) }

    decided[decision.id.author] = decision.id.number
    match decision.verdict {
      :accepted(change) => board.apply(change)
      :rejected(_) | :withdrawn => failed.add(decision.id)
    }
  }

  Server { log: @log, board, decided, failed }
}

// No command is ever decided twice.
pub proof fn decides_once(server: Server, first: Int, second: Int) {
  require 0 <= first < second < server.log.size

  claim server.log[first].id != server.log[second].id

  spec log = server.log
  prove log[..second] == log[..first] + [log[first]] + log[first + 1..second]
}
