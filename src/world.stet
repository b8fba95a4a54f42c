// A server and its clients, run on a simulated clock and network. The same seed gives the same run.
import random
import ./actions { Action }
import ./board { Board }
import ./client { Client, Notice, can_hear, is_among, queued_calls, says_if_cancelled }
import ./commands { Call, Id }
import ./events { Entry, Event }
import ./history { count_from, is_board_after, verdict_is_final, was_accepted }
import ./messages { Decision, Patch, Request, is_part_of }
import ./network { Faults, Message, Network }
import ./screen
import ./server { Server }

pub const server_name = "server"

// A node that's down has only what it saved.
pub type Node<Running, Disk> = up(Running) | down(Disk)

pub type Device {
  pub readonly client: Node<Client, client.Disk>,
  pub readonly shown: Board = Board(),  // What was last drawn on its screen.
  pub readonly is_online: Bool = true,
}

pub type World {
  pub readonly server: Node<Server, server.Disk> = :up(Server()),
  pub readonly devices: Map<Text, Device>,
  pub readonly network: Network,
  pub readonly now: Int = 0,
  pub readonly crash_count: Int = 0,
  stopped: Set<Text> = Set(),  // The nodes that stay down until they're told to restart.
  rng: random.Rng,
  faults: Faults,
  next_heartbeat: Int,
  entries: List<Entry> = [],
  taken: ProofOnly<List<Entry>> = proof_only([]),  // What `take_entries` has returned.
}
  // Whatever is lost, repeated or delayed, and whoever crashes, no client strays from the server.
  claim every name, device in @devices {
    saved_by(device).name == name and is_in_step(saved_by(device), log_of(@server))
  }

  claim every message: Message {
    if @network.carries(message) { is_genuine(message, @devices, log_of(@server)) }
  }

  // A user is told each notice that's taken from their client, once and in order, and no other.
  claim every name, device in @devices {
    told_to(name, @taken) + told_to(name, @entries) == saved_by(device).shown
  }

spec fn told_to(name: Text, entries: [Entry]) -> [Notice] {
  entries.flat_map(entry => if entry.node == name and entry.event is :told(notice) {
    [notice]
  } else {
    []
  })
}

pub spec fn saved_by(device: Device) -> client.Disk {
  match device.client {
    :up(running) => running.saved
    :down(disk) => disk
  }
}

pub spec fn log_of(node: Node<Server, server.Disk>) -> [Decision] {
  match node {
    :up(running) => running.log
    :down(disk) => disk.log
  }
}

// Whether what a client has heard is the start of the server's log, and it can hear the rest.
// The log mustn't have a command that the client takes to be unsent, and so would let be cancelled.
spec fn is_in_step(saved: client.Disk, log: [Decision]) -> Bool {
  saved.heard.is_prefix_of(log)
    and can_hear(saved, log)
    and every number in saved.unsent { number > count_from(log, saved.name) }
}

// Whether a request has only commands that its sender has down as sent, or a patch only what the
// server has logged. A sent command can't be cancelled, so a delayed request is never out of date.
spec fn is_genuine(message: Message, devices: Map<Text, Device>, log: [Decision]) -> Bool {
  match message {
    :request(name, request) => devices.get(name) is some(device)
      and is_from(request, saved_by(device), log)
      and every call in request.calls.value { not saved_by(device).unsent.has(call.id.number) }
    :patch(name, patch) => devices.has(name) and is_part_of(patch, log)
  }
}

spec fn is_from(request: Request, saved: client.Disk, log: [Decision]) -> Bool {
  (request.version else 0) <= log.size and every call in request.calls.value {
    is_among(call, saved.given) and says_if_cancelled(request, call, saved)
  }
}

// Whether a crash comes as a node handles something. Either way, nothing is sent or shown.
type Fate = survives | crashes_before_saving | crashes_after_saving

// How often each client sends a request. It's longer than a round trip can take.
fn heartbeat_interval(faults: Faults) -> Int { 100 + 2 * Int(faults.jitter) }

pub fn World.new(names: [Text], faults: Faults, seed: Int) -> World {
  require not names.has(server_name)

  World {
    devices: Map.of(names, name => (name, Device { client: :up(Client(name)) })),
    network: Network(faults, random.stream(seed, 0)),
    rng: random.stream(seed, 1),
    faults,
    next_heartbeat: heartbeat_interval(faults),
  }
}

// Returns what has happened since the last call.
pub fn World.take_entries(edit self) -> List<Entry> {
  claim result == old @entries and @taken == old @taken + result

  @taken = proof_only(@taken + @entries)
  replace(edit @entries, [])
}

fn World.record(edit self, node: Str, take event: Event) {
  proved require event is not :told(_)  // Only `draw` may tell a user of a verdict.

  @entries.push(Entry { time: @now, node, event })
}

pub fn World.log(self) -> [Decision] {
  match @server {
    :up(running) => running.log
    :down(disk) => disk.log
  }
}

// A user takes a step. One that their client refuses changes nothing.
pub fn World.act(edit self, name: Str, action: Action) {
  claim @is_set_up_like(old self)

  :up(running) = edit @devices[name].client else {
    @record(name, :refused(action.label(), "the app isn't running"))
    return
  }

  proof client.log_is_behind(running.saved, log_of(@server))
  match action {
    :give(typed) => {
      call = running.submit(typed.resolve(running.view), typed.label())
      @record(name, :queued(call))
      @show_and_send(name, [call])
    }
    // The server hears of a cancel with the client's next heartbeat.
    :cancel(number) => {
      running.cancel(number)
      @draw(name)
    }
    :list_kept => @record(name, :listed(running.list_kept()))
    :discard(number) => @record(name, :discarded(running.discard(number)))
    :retry(number, way) => {
      outcomes = running.retry(number, way)
      calls = queued_calls(outcomes)
      @record(name, :retried(Id { author: name, number }, way, outcomes))
      if not calls.is_empty() { @show_and_send(name, calls) }
    }
  } catch refusal {
    @record(name, :refused(action.label(), "{refusal}"))
  }
}

// Nothing that a user was told is cancelled ever takes effect.
pub proof fn cancelled_stays_undone(world: World, name: Text, call: Call) {
  require world.devices.has(name)
  require any notice in told_to(name, world.taken) + told_to(name, world.entries) {
    notice is :failed(work)
      and work.cause is :cancelled
      and (call == work.call or work.dependents.has(call))
  }

  claim not was_accepted(log_of(world.server), call.id)

  client.never_accepts_withdrawn(saved_by(world.devices[name]), log_of(world.server))
  verdict_is_final(log_of(world.server), call.id)
}

// Follows up the commands that a client has just saved. Only those are sent, and it doesn't ask for
// what the client has missed, since the next heartbeat makes up for any loss.
fn World.show_and_send(edit self, name: Str, take calls: List<Call>) {
  proved require @devices.get(name) is some(device) and every call in calls {
    is_among(call, saved_by(device).given) and not saved_by(device).all_cancels.has(call.id.number)
  }

  claim @is_set_up_like(old self)

  // A command that wasn't saved was never shown either, so only the later crash is of interest.
  if @roll_crash() { return @crash(name) }

  @draw(name)
  @send_request(name, Request { version: none, calls: Frozen.of(calls) })
}

// Crashes a node, which stays down until `restart`.
pub fn World.stop(edit self, name: Str) {
  claim every node: Text {
    @stopped.has(node) == ((old @stopped).has(node) or node == name)
      and @devices.get(node)?.is_online == (old @devices).get(node)?.is_online
  }

  @stopped.add(name)
  @crash(name)
}

pub fn World.restart(edit self, name: Str) {
  claim log_of(@server) == log_of(old @server)
  claim if name == server_name { identical(@devices, old @devices) }
  claim every node: Text {
    @stopped.has(node) == ((old @stopped).has(node) and node != name)
  }

  claim every node: Text {
    @devices.get(node)?.is_online == (old @devices).get(node)?.is_online
  }

  @stopped.swap_remove(name)
  if name == server_name {
    if @server is :up(_) { return }
    flip_server(edit @server)
    @record(name, :restarted)
  } else {
    if @devices[name].client is :up(_) { return }
    flip_client(edit @devices[name].client)
    @record(name, :restarted)
    @draw(name)
  }
}

// An offline client neither sends nor receives, but what it has already sent still arrives.
pub fn World.set_online(edit self, name: Str, is_online: Bool) {
  claim @stopped == old @stopped
  claim every node: Text {
    @devices.get(node)?.is_online
      == if node == name { some(is_online) } else { (old @devices).get(node)?.is_online }
  }

  if @devices[name].is_online == is_online { return }

  @devices[name].is_online = is_online
  @record(name, if is_online { :came_online } else { :went_offline })
  @poll(name)
}

// Handles the next message or heartbeat. If none is due by the deadline, it moves the clock there
// and returns false.
pub fn World.step(edit self, deadline: Int) -> Bool {
  require deadline >= @now

  claim @is_set_up_like(old self)

  if @network.next_by(min(deadline, @next_heartbeat)) is some(packet) {
    @now = packet.arrival
    match packet.message {
      :request(name, request) => @serve(name, request)
      :patch(name, patch) => @deliver(name, patch)
    }
  } else if @next_heartbeat <= deadline {
    @now = @next_heartbeat
    @heartbeat()
  } else {
    @now = deadline
    return false
  }

  true
}

pub fn World.wait(edit self, duration: Int) {
  claim @is_set_up_like(old self)

  deadline = @now + duration
  while @step(deadline) {}
}

// Runs until every client that can reach the server has caught up with it. It waits for a node that
// crashed by chance, and not for one that was stopped.
pub fn World.settle(edit self) {
  claim @stopped.has(server_name) or every name, device in @devices {
    if device.is_online and not @stopped.has(name) { has_caught_up(device, log_of(@server)) }
  }

  claim @is_set_up_like(old self)

  if @stopped.has(server_name) { return }

  // Waiting for one client at a time saves looking at all of them after every message.
  while @devices.any((name, _) => @is_catching_up(name)) {
    invariant @is_set_up_like(old self)

    for name in @devices.keys() {
      invariant @is_set_up_like(old self)

      while @is_catching_up(name) {
        invariant @is_set_up_like(old self)

        _ = @step(@next_heartbeat)
      }
    }
  }
}

// Whether the client is running, the log decides all its commands, and its view is what the log
// adds up to.
spec fn has_caught_up(device: Device, log: [Decision]) -> Bool {
  opaque

  device.client is :up(running)
    and running.saved.heard == log
    and count_from(log, running.saved.name) == running.saved.given.size
    and is_board_after(running.view, log)
}

// Whether the same nodes are stopped, and the same clients are offline. `settle` doesn't wait for
// those, so nothing but a step that says so may change them.
spec fn World.is_set_up_like(self, other: World) -> Bool {
  every node: Text {
    @stopped.has(node) == other.stopped.has(node)
      and @devices.get(node)?.is_online == other.devices.get(node)?.is_online
  }
}

// Whether no node is stopped or offline, though some may have crashed by chance.
spec fn World.is_connected(self) -> Bool {
  not @stopped.has(server_name)
    and every name, device in @devices { device.is_online and not @stopped.has(name) }
}

fn World.is_catching_up(self, name: Str) -> Bool {
  device = @devices[name]
  if @stopped.has(name) or not device.is_online { return false }

  :up(running) = device.client else return true
  not running.is_level_with(@log().size)
}

// Ends a run, by bringing every node back and letting them all catch up. Returns the board that
// they agree on.
pub fn World.finish(edit self) -> ignorable Board {
  claim is_board_after(result, log_of(@server))
  claim every _, device in @devices { has_caught_up(device, log_of(@server)) }

  @restart(server_name)
  names = @devices.keys()
  for at, name in names {
    invariant not @stopped.has(server_name)
    invariant every other in names[..at] {
      @devices.get(other)?.is_online == true and not @stopped.has(other)
    }

    @restart(name)
    @set_online(name, true)
  }

  prove every name, _ in @devices { names.has(name) }
  prove @is_connected()
  @settle()
  @restart(server_name)
  :up(running) = @server else panic("the server has just restarted")
  if @devices.any((_, device) => device.shown != running.board) {
    panic("a screen differs from the server's board")
  }

  running.board
}

// A node that crashed by chance comes back at one of the next few heartbeats.
fn World.heartbeat(edit self) {
  claim @is_set_up_like(old self)

  @next_heartbeat += heartbeat_interval(@faults)
  for name in [server_name] + @devices.keys() {
    invariant @is_set_up_like(old self)

    if not @stopped.has(name) and @rng.chance(0.5) { @restart(name) }
    if name != server_name { @poll(name) }
  }
}

fn World.roll_crash(edit self) -> Bool { @rng.below(100) < @faults.crashes }

fn World.roll_fate(edit self) -> Fate {
  if not @roll_crash() { return :survives }
  if @rng.chance(0.5) { :crashes_before_saving } else { :crashes_after_saving }
}

fn World.crash(edit self, name: Str) {
  if name == server_name {
    if @server is :down(_) { return }
    flip_server(edit @server)
  } else {
    if @devices[name].client is :down(_) { return }
    flip_client(edit @devices[name].client)
  }

  @crash_count += 1
  @record(name, :crashed)
}

// Crashes a server that's up, or restarts one that's down, without copying its log. The empty
// server is a placeholder, which fills the node while the real one is moved out.
fn flip_server(edit node: Node<Server, server.Disk>) {
  node = match replace(edit node, :up(Server())) {
    :up(running) => :down(running.crash())
    :down(disk) => :up(disk.restart())
  }
}

// Does the same for a client, without copying its kept work. The nameless client is a placeholder
// too, which nothing else ever sees.
fn flip_client(edit node: Node<Client, client.Disk>) {
  node = match replace(edit node, :up(Client(""))) {
    :up(running) => :down(running.crash())
    :down(disk) => :up(disk.restart())
  }
}

fn World.poll(edit self, name: Str) {
  claim @is_set_up_like(old self)

  if @devices[name].client is :up(running) { @send_request(name, running.request()) }
}

fn World.send_request(edit self, name: Str, take request: Request) {
  proved require @devices.get(name) is some(device)
    and is_from(request, saved_by(device), log_of(@server))

  claim @is_set_up_like(old self)

  if not @devices[name].is_online { return }

  :up(running) = edit @devices[name].client else panic("only a running client sends")
  running.mark_sent(request.calls.value)
  @network.send(@now, :request(name, request))
}

// The server decides what's new in a request. Every client gets the new decisions, and the sender
// also gets all that it has missed, if it asked.
fn World.serve(edit self, sender: Str, request: Request) {
  proved require is_genuine(:request(sender, request), @devices, log_of(@server))

  if @server is :down(_) { return }

  version_before = @log().size
  for call in request.calls.value {
    invariant is_genuine(:request(sender, request), @devices, log_of(@server))

    @decide(call, request.cancelled.value.has(call.id.number))
  }

  :up(running) = @server else return
  recipients: List<Text> = if running.log.size > version_before {
    @devices.keys()
  } else {
    [sender]
  }

  for name in recipients {
    asked = if name == sender { request.version } else { none }
    patch = running.patch_since(asked else version_before)
    if not patch.decisions.is_empty() { @network.send(@now, :patch(name, patch)) }
  }
}

// Each decision is saved by itself, so a crash can come partway through a request.
fn World.decide(edit self, call: Call, is_cancelled: Bool) {
  proved require @devices.get(call.id.author) is some(device)
    and is_among(call, saved_by(device).given)
    and not saved_by(device).unsent.has(call.id.number)
    and is_cancelled == saved_by(device).all_cancels.has(call.id.number)

  if not (@server is :up(idle) and idle.is_due(call.id)) { return }

  fate = @roll_fate()
  if fate is not :crashes_before_saving and edit @server is :up(running) {
    running.decide(call, is_cancelled)
    @record(server_name, :decided(running.log[running.log.size - 1]))
  }

  if fate is not :survives { @crash(server_name) }
}

fn World.deliver(edit self, name: Str, patch: Patch) {
  proved require is_part_of(patch, log_of(@server))

  if not @devices[name].is_online { return }

  fate = @roll_fate()
  :up(running) = edit @devices[name].client else return
  if fate is not :crashes_before_saving { running.receive(patch) }
  if fate is :survives { @draw(name) } else { @crash(name) }
}

// Shows a user the verdicts that they haven't seen, and how their view has changed.
fn World.draw(edit self, name: Str) {
  claim @devices.get(name) is some(drawn) and saved_by(drawn).notices.is_empty()
  claim @devices.get(name) is some(drawn)
    and (old @devices).get(name) is some(was)
    and saved_by(drawn).given == saved_by(was).given
    and saved_by(drawn).all_cancels == saved_by(was).all_cancels

  edit device = @devices[name]
  :up(running) = edit device.client else panic("only a running client draws")
  notices = running.take_notices()
  changes = screen.changes(device.shown, running.view)
  if not changes.is_empty() { device.shown = running.view }

  tell(edit @entries, @now, name, notices)
  if not changes.is_empty() { @record(name, :redrawn(changes)) }
}

fn tell(edit entries: List<Entry>, time: Int, name: Str, take notices: List<Notice>) {
  claim every node: Text {
    told_to(node, entries)
      == told_to(node, old entries) + if node == name { old notices } else { [] }
  }

  for notice in take notices {
    entries.push(Entry { time, node: name, event: :told(notice) })
  }
}
