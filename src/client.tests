import ./board { Status }
import ./helpers { ann, bob, rejection, seen }
import ./server { Server }

// Ann and bob have both seen the project ann#1, which has the unclaimed task ann#2.
type Team { server: Server, ann: Client, bob: Client }

const launch_docs = seen(ann(2), ann(1))

fn Team.new() -> Team {
  var team = Team { server: Server(), ann: Client("ann"), bob: Client("bob") }
  _ = team.ann.submit(:create_project("Launch"), "")
  _ = team.ann.submit(:add_task(ann(1), "Docs"), "")
  _ = team.ann.sync(edit team.server)
  _ = team.bob.sync(edit team.server)
  team
}

// Makes a round trip in which nothing is lost, and returns what the user is told.
fn Client.sync(edit self, edit server: Server) -> List<Notice> {
  request = @request()
  @mark_sent(request.calls.value)
  for call in request.calls.value {
    server.decide(call, request.cancelled.value.has(call.id.number))
  }

  @receive(server.patch_since(request.version else panic("it asks for what it missed")))
  @take_notices()
}

fn Client.docs(self) -> Status { @view.tasks[ann(2)].status }

test "a command shows at once, and is confirmed later" {
  var team = Team()
  call = team.bob.submit(:assign(launch_docs, "bob"), "")
  expect team.bob.docs() == :assigned("bob")
  expect team.bob.saved.confirmed == team.server.board
  expect team.bob.sync(edit team.server) == [:confirmed(call)]
  expect team.bob.saved.pending.is_empty() and team.bob.view == team.server.board
}

test "a command that the view doesn't allow isn't queued" {
  var team = Team()
  expect team.bob.submit(:finish(launch_docs), "") fails :not_assigned
  expect team.bob.request().calls.value.is_empty()
  expect team.bob.submit(:assign(launch_docs, "bob"), "").id == bob(1)
}

test "the loser of a race sees the winner, and is told why" {
  var team = Team()
  _ = team.ann.submit(:assign(launch_docs, "ann"), "")
  call = team.bob.submit(:assign(launch_docs, "bob"), "")
  _ = team.ann.sync(edit team.server)
  expect team.bob.sync(edit team.server) == [rejection(call, :assigned_to("ann"), [])]
  expect team.bob.docs() == :assigned("ann")
}

test "a pending command that stops working is kept, and may work again" {
  var team = Team()
  _ = team.bob.submit(:assign(launch_docs, "bob"), "")
  _ = team.bob.submit(:finish(launch_docs), "")
  _ = team.ann.submit(:assign(launch_docs, "ann"), "")
  _ = team.ann.sync(edit team.server)
  team.bob.receive(team.server.patch_since(2))
  expect team.bob.docs() == :assigned("ann") and team.bob.take_notices().is_empty()

  _ = team.ann.submit(:release(launch_docs), "")
  _ = team.ann.sync(edit team.server)
  team.bob.receive(team.server.patch_since(3))
  expect team.bob.docs() == :done("bob")
}

test "patches may come early, twice, or overlapping" {
  var team = Team(), cy = Client("cy")
  first = team.server.patch_since(0)
  _ = team.ann.submit(:assign(launch_docs, "ann"), "")
  _ = team.ann.sync(edit team.server)

  cy.receive(team.server.patch_since(2))
  expect cy.saved.version == 0 and cy.view == Board()
  cy.receive(first)
  cy.receive(team.server.patch_since(1))
  cy.receive(first)
  expect cy.saved.version == 3 and cy.view == team.server.board
}

test "a crash loses neither a pending command nor a verdict that wasn't shown" {
  var team = Team()
  call = team.bob.submit(:assign(launch_docs, "bob"), "")
  team.bob = team.bob.crash().restart()
  expect team.bob.docs() == :assigned("bob") and team.bob.request().calls.value == [call]

  team.server.decide(call, is_cancelled: false)
  team.bob.receive(team.server.patch_since(2))
  team.bob = team.bob.crash().restart()
  expect team.bob.take_notices() == [:confirmed(call)]
  expect team.bob.sync(edit team.server).is_empty()
}

test "a rejected creation is reported with its dependents, whether or not the server has them" {
  var team = Team()
  _ = team.ann.submit(:create_project("Office"), "")
  _ = team.ann.sync(edit team.server)
  calls = [
    team.bob.submit(:create_project("Office"), ""),
    team.bob.submit(:add_task(bob(1), "Desks"), ""),
    team.bob.submit(:assign(launch_docs, "bob"), ""),
    team.bob.submit(:assign(seen(bob(2), bob(1)), "bob"), ""),
    team.bob.submit(:move(launch_docs, bob(1)), ""),
  ]

  for call in calls[..each(1..=5)] { team.server.decide(call, is_cancelled: false) }
  team.bob.receive(team.server.patch_since(2))
  if each(false, true) { team.bob = team.bob.crash().restart() }
  var notices = team.bob.take_notices()
  expect notices[0] == rejection(calls[0], :name_taken("Office"), [calls[1], calls[3], calls[4]])
  expect team.bob.view.tasks.keys() == [ann(2)] and team.bob.docs() == :assigned("bob")
  expect team.bob.submit(:finish(seen(bob(2), bob(1))), "") fails :no_task

  notices += team.bob.sync(edit team.server)
  expect notices[1..] == [:confirmed(calls[2])]
  expect team.server.log.count(decision => decision.verdict is :withdrawn) == 3
  expect team.bob.request().calls.value.is_empty() and team.bob.view == team.server.board
}

test "a command that depends on two rejections is reported with the first" {
  var team = Team()
  _ = team.ann.submit(:create_project("Office"), "")
  _ = team.ann.submit(:add_task(ann(1), "Logo"), "")
  _ = team.ann.sync(edit team.server)
  office = team.bob.submit(:create_project("Office"), "")
  logo = team.bob.submit(:add_task(ann(1), "Logo"), "")
  assign = team.bob.submit(:assign(seen(bob(2), ann(1)), "bob"), "")
  move = team.bob.submit(:move(seen(bob(2), ann(1)), bob(1)), "")
  expect team.bob.sync(edit team.server) == [
    rejection(office, :name_taken("Office"), [move]),
    rejection(logo, :title_taken("Logo"), [assign]),
  ]
  expect team.bob.request().calls.value.is_empty()
}

test "an id isn't used again after a rejection or a crash" {
  var team = Team()
  _ = team.ann.submit(:create_project("Office"), "")
  _ = team.ann.sync(edit team.server)
  expect team.bob.submit(:create_project("Office"), "").id == bob(1)
  if each(false, true) { _ = team.bob.sync(edit team.server) }
  if each(false, true) { team.bob = team.bob.crash().restart() }
  expect team.bob.submit(:create_project("Hiring"), "").id == bob(2)
}

test "a request has the withdrawn commands too, in the order that they were given" {
  var team = Team()
  _ = team.ann.submit(:create_project("Office"), "")
  _ = team.ann.sync(edit team.server)
  calls = [
    team.bob.submit(:create_project("Office"), ""),
    team.bob.submit(:add_task(bob(1), "Desks"), ""),
    team.bob.submit(:assign(launch_docs, "bob"), ""),
    team.bob.submit(:assign(seen(bob(2), bob(1)), "bob"), ""),
  ]

  team.server.decide(calls[0], is_cancelled: false)
  team.bob.receive(team.server.patch_since(2))
  expect team.bob.saved.pending == [calls[2]]
  expect team.bob.request() == Request { version: 4, calls: Frozen.of(copy calls[1..]) }
}

test "a cancel takes back a command and those built on it, and the server withdraws just those" {
  var team = Team()
  calls = [
    team.bob.submit(:create_project("Office"), ""),
    team.bob.submit(:create_project("Hirnig"), ""),
    team.bob.submit(:add_task(bob(2), "Ad"), ""),
    team.bob.submit(:assign(launch_docs, "bob"), ""),
    team.bob.submit(:move(seen(bob(3), bob(2)), bob(1)), ""),
    team.bob.submit(:assign(seen(bob(3), bob(1)), "bob"), ""),
  ]

  team.bob.cancel(2)
  if each(false, true) { team.bob = team.bob.crash().restart() }
  work = Kept { call: calls[1], cause: :cancelled, dependents: [calls[2], calls[4], calls[5]] }
  expect team.bob.take_notices() == [:failed(work)]
  expect team.bob.view.projects.values() == ["Launch", "Office"]

  expect team.bob.sync(edit team.server) == [:confirmed(calls[0]), :confirmed(calls[3])]
  expect team.server.log.count(decision => decision.verdict is :withdrawn) == 4
  expect team.bob.list_kept() == [work]
  expect team.bob.request() == Request { version: 8, calls: Frozen.of([]) }
}

test "only a command that's pending and unsent can be cancelled" {
  var team = Team()
  sent = team.bob.submit(:create_project("Office"), "")
  team.bob.mark_sent([sent])
  _ = team.bob.submit(:create_project("Hiring"), "")
  _ = team.bob.submit(:add_task(bob(2), "Ad"), "")
  team.bob.cancel(2)

  if each(false, true) { team.bob = team.bob.crash().restart() }
  expect team.bob.cancel(1) fails :already_sent
  expect team.bob.cancel(each(2..=4)) fails :not_pending
  expect team.bob.saved.pending == [sent] and team.bob.take_notices().size == 1
}
