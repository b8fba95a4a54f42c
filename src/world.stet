// A server and its clients, run on a simulated clock and network. The same seed gives the same run.
import random
import ./board { Board }
import ./client { Client }
import ./commands { Command }
import ./events { Entry, Event }
import ./messages { Patch, Request }
import ./network { Faults, Network }
import ./screen
import ./server { Server }

pub const server_name = "server"

pub type Device {
  pub readonly client: Client,
  pub readonly shown: Board = Board {},  // What was last drawn on its screen.
  pub readonly is_online: Bool = true,
}

pub type World {
  pub readonly server: Server = Server(),
  pub readonly devices: Map<Text, Device>,
  pub readonly network: Network,
  pub readonly now: Int = 0,
  faults: Faults,
  next_heartbeat: Int,
  entries: List<Entry> = [],
}

// How often each client sends a request. It's longer than a round trip can take.
fn heartbeat_interval(faults: Faults) -> Int { 100 + 2 * Int(faults.jitter) }

pub fn World.new(names: [Text], faults: Faults, seed: Int) -> World {
  require not names.has(server_name)

  World {
    devices: Map.of(names, name => (name, Device { client: Client(name) })),
    network: Network(faults, random.stream(seed, 0)),
    faults,
    next_heartbeat: heartbeat_interval(faults),
  }
}

// Returns what has happened since the last call.
pub fn World.take_entries(edit self) -> List<Entry> { replace(edit @entries, []) }

pub fn World.record(edit self, node: Str, take event: Event) {
  @entries.push(Entry { time: @now, node, event })
}

// A user gives a command. Only that one is sent, since the next heartbeat makes up for any loss.
pub fn World.submit(edit self, name: Str, command: Command, label: Str) {
  edit client = @devices[name].client
  call = client.submit(command, label) catch reason {
    @record(name, :refused(label, "{reason}"))
    return
  }

  request = Request { version: client.saved.version, calls: [call] }
  @record(name, :queued(call))
  @draw(name)
  @send_request(name, request)
}

// An offline client neither sends nor receives, but what it has already sent still arrives.
pub fn World.set_online(edit self, name: Str, is_online: Bool) {
  if @devices[name].is_online == is_online { return }

  @devices[name].is_online = is_online
  @record(name, if is_online { :came_online } else { :went_offline })
  @poll(name)
}

// Handles the next message or heartbeat. If none is due by the deadline, it moves the clock there
// and returns false.
pub fn World.step(edit self, deadline: Int) -> Bool {
  require deadline >= @now

  if @network.next_by(min(deadline, @next_heartbeat)) is some(packet) {
    @now = packet.arrival
    match packet.message {
      :request(name, request) => @serve(name, request)
      :patch(name, patch) => @deliver(name, patch)
    }
  } else if @next_heartbeat <= deadline {
    @now = @next_heartbeat
    @next_heartbeat += heartbeat_interval(@faults)
    for name in @devices.keys() { @poll(name) }
  } else {
    @now = deadline
    return false
  }

  true
}

pub fn World.wait(edit self, duration: Int) {
  deadline = @now + duration
  while @step(deadline) {}
}

// Runs until every client that can reach the server has caught up with it.
pub fn World.settle(edit self) {
  while @devices.any((_, device) => @is_catching_up(device)) { _ = @step(@next_heartbeat) }
}

fn World.is_catching_up(self, device: Device) -> Bool {
  device.is_online and not device.client.is_level_with(@server.log.size)
}

fn World.poll(edit self, name: Str) { @send_request(name, @devices[name].client.request()) }

fn World.send_request(edit self, name: Str, take request: Request) {
  if @devices[name].is_online { @network.send(@now, :request(name, request)) }
}

// The server decides what's new in a request. The sender gets all that it has missed, and the
// others get the new decisions.
fn World.serve(edit self, sender: Str, request: Request) {
  version_before = @server.log.size
  for call in request.calls { @server.decide(call) }
  for decision in @server.patch_since(version_before).decisions {
    @record(server_name, :decided(decision))
  }

  for name, _ in @devices {
    patch = @server.patch_since(if name == sender { request.version } else { version_before })
    if not patch.decisions.is_empty() { @network.send(@now, :patch(name, patch)) }
  }
}

fn World.deliver(edit self, name: Str, patch: Patch) {
  edit device = @devices[name]
  if not device.is_online { return }

  device.client.receive(patch)
  @draw(name)
}

// Shows a user the verdicts that they haven't seen, and how their view has changed.
fn World.draw(edit self, name: Str) {
  edit device = @devices[name]
  notices = device.client.take_notices()
  changes = screen.changes(device.shown, device.client.view)
  if not changes.is_empty() { device.shown = device.client.view }

  for notice in take notices { @record(name, :told(notice)) }
  if not changes.is_empty() { @record(name, :redrawn(changes)) }
}
