import ./commands { Command }
import ./helpers { ann, bob, call, seen }

fn Server.verdicts(self) -> List<Verdict> { @log.map(decision => decision.verdict) }

// A command arrives that wasn't cancelled.
fn Server.hear(edit self, id: Id, command: Command) {
  @decide(call(id, command), is_cancelled: false)
}

// Each test runs both with and without a crash wherever this is called.
fn Server.maybe_crash(edit self) {
  if each(false, true) { self = @crash().restart() }
}

test "a command that arrives again isn't decided again" {
  var server = Server()
  server.hear(ann(1), :create_project("Launch"))
  server.maybe_crash()
  server.hear(ann(1), :create_project("Launch"))
  expect server.verdicts() == [:accepted(:put_project(ann(1), "Launch"))]
}

test "a rejection stands even if the command would work by now" {
  var server = Server()
  server.hear(ann(1), :create_project("Launch"))
  server.hear(bob(1), :create_project("Launch"))
  server.maybe_crash()
  server.hear(ann(2), :delete_project(ann(1)))
  server.maybe_crash()
  server.hear(bob(1), :create_project("Launch"))
  expect server.log.map(decision => decision.id) == [ann(1), bob(1), ann(2)]
  expect server.log[1].verdict == :rejected(:name_taken("Launch"))
  expect server.board == Board()
}

test "a command that overtakes another isn't decided until it's sent again" {
  var server = Server()
  server.hear(ann(2), :add_task(ann(1), "Docs"))
  expect server.log.is_empty()
  server.hear(ann(1), :create_project("Launch"))
  server.maybe_crash()
  server.hear(ann(2), :add_task(ann(1), "Docs"))
  expect server.board.tasks.keys() == [ann(2)]
}

test "whatever is built on a rejected creation is withdrawn" {
  var server = Server()
  server.hear(ann(1), :create_project("Launch"))
  server.hear(bob(1), :create_project("Launch"))
  server.maybe_crash()
  server.hear(bob(2), :add_task(bob(1), "Docs"))
  server.maybe_crash()
  server.hear(bob(3), :assign(seen(bob(2), bob(1)), "bob"))
  server.hear(bob(4), :create_project("Office"))
  expect server.verdicts()[1..] == [
    :rejected(:name_taken("Launch")),
    :withdrawn,
    :withdrawn,
    :accepted(:put_project(bob(4), "Office")),
  ]
}

test "a patch has the decisions since a version" {
  var server = Server()
  server.hear(ann(1), :create_project("Launch"))
  server.hear(ann(2), :delete_project(ann(1)))
  deletion = Decision { id: ann(2), verdict: :accepted(:remove_project(ann(1))) }
  expect server.patch_since(1) == Patch { from: 1, decisions: [deletion] }
  expect server.patch_since(2).decisions.is_empty()
}

test "a creation can't replace a task by using its id again" {
  var server = Server()
  server.hear(bob(1), :create_project("Launch"))
  server.hear(bob(2), :add_task(bob(1), "Docs"))
  server.hear(ann(1), :assign(seen(bob(2), bob(1)), "ann"))
  server.maybe_crash()
  server.hear(bob(2), :add_task(bob(1), "Logo"))
  expect server.log.size == 3 and server.board.tasks[bob(2)].status == :assigned("ann")
}

test "a cancelled command is withdrawn in its turn, and so is whatever is built on it" {
  var server = Server()
  server.decide(call(bob(2), :create_project("Lanuch")), is_cancelled: true)
  expect server.log.is_empty()
  server.hear(bob(1), :create_project("Office"))
  server.decide(call(bob(2), :create_project("Lanuch")), is_cancelled: true)
  server.maybe_crash()
  server.hear(bob(3), :add_task(bob(2), "Docs"))
  expect server.verdicts() == [:accepted(:put_project(bob(1), "Office")), :withdrawn, :withdrawn]
  expect server.board.projects.keys() == [bob(1)]
}
