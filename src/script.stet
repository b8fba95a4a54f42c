// A script says who does what, and what goes wrong, one step on each line.
import ./actions { Action, Name }
import ./world { World, server_name }

pub type Step =
  | act(client: Text, Action)
  | offline(client: Text)
  | online(client: Text)
  | crash(node: Text)
  | restart(node: Text)
  | wait(milliseconds: u32)
  | settle

pub data Script { clients: List<Text>, steps: List<Step> }

pub table Problem | message: LogLine {
  not_utf8        | "the line isn't UTF-8"
  no_clients      | "expected the clients first, as in: clients ann bob"
  bad_client      | "a client's name can't be server, start with # or have a slash or a control character"
  ends_with_colon | "a client's name can't end with a colon"
  repeated_client | "a client is listed twice"
  unknown_client  | "that isn't one of the clients"
  bad_action      | "expected create P, add P/T, assign P/T to CLIENT, release P/T, finish P/T, move P/T to P, delete P or delete P/T"
  bad_kept_action | "expected kept, discard N, retry N, retry N as NAME or retry N into P, where N is from 1 to 4294967295"
  bad_cancel      | "expected cancel N, where N is from 1 to 4294967295"
  bad_wait        | "expected a number of milliseconds, from 0 to 4294967295"
  bad_step        | "expected CLIENT: COMMAND, offline CLIENT, online CLIENT, crash NODE, restart NODE, wait MS or settle"
}

pub data Mistake { line_number: Int, problem: Problem }

const byte_order_mark = "\u{feff}"  // Some editors begin a file with one.

// A line may end with LF, CR LF or a CR alone.
fn with_lf_ends(source: [u8]) -> List<u8> { source.replace("\r\n", "\n").replace("\r", "\n") }

pub fn parse(source: [u8]) -> Script {
  var clients = Set<Text>(), steps = List<Step>(), line_number = 0
  for line in with_lf_ends(source.strip_prefix(byte_order_mark) else source).split('\n') {
    line_number += 1
    text = line.utf8() else fail Mistake { line_number, problem: :not_utf8 }
    words = text.words().list()
    if words.is_empty() or words[0].starts_with("#") { continue }

    {
      if clients.is_empty() {
        clients = parse_clients(words)
      } else {
        steps.push(parse_step(words, clients))
      }
    } catch problem {
      fail Mistake { line_number, problem }
    }
  }

  if clients.is_empty() { fail Mistake { line_number, problem: :no_clients } }
  Script { clients: clients.keys(), steps }
}

fn parse_clients(words: [Str]) -> Set<Text> {
  ["clients", _, ..] = words else fail Problem.no_clients
  var clients = Set<Text>()
  for name in words[1..] {
    if name == server_name or name.starts_with("#") or Name.of(name) is none {
      fail Problem.bad_client
    }

    // Such a word starts a command, so the line end before it is probably missing.
    if name.ends_with(":") { fail Problem.ends_with_colon }
    if clients.has(name) { fail Problem.repeated_client }
    clients.add(name)
  }

  clients
}

fn parse_step(words: [Str], clients: Set<Text>) -> Step {
  match words {
    [first, ..] if first.strip_suffix(":") is some(name) => {
      action = actions.parse(words[1..]) else fail usage_for(words[1..])
      if action is :give(:assign(_, person)) { _ = known_client(person, clients) }
      :act(known_client(name, clients), action)
    }
    ["offline", name] => :offline(known_client(name, clients))
    ["online", name] => :online(known_client(name, clients))
    ["crash", name] => :crash(known_node(name, clients))
    ["restart", name] => :restart(known_node(name, clients))
    ["wait", digits] => {
      number = digits.to_u64() else fail Problem.bad_wait
      :wait(u32.of(number) else fail Problem.bad_wait)
    }
    ["settle"] => :settle
    else => fail Problem.bad_step
  }
}

// What to tell a user whose words aren't an action. It goes by what they seem to have meant.
fn usage_for(words: [Str]) -> Problem {
  match words {
    ["cancel", ..] => :bad_cancel
    ["kept" | "discard" | "retry", ..] => :bad_kept_action
    else => :bad_action
  }
}

fn known_client(name: Str, clients: Set<Text>) -> Text {
  if not clients.has(name) { fail Problem.unknown_client }
  name
}

fn known_node(name: Str, clients: Set<Text>) -> Text {
  if name == server_name { name } else { known_client(name, clients) }
}

pub fn Step.perform(self, edit run: World) {
  match self {
    :act(name, action) => {
      run.act(name, action)
      run.wait(1)  // Otherwise a long script would give all its commands before any verdict came.
    }
    :offline(name) => run.set_online(name, false)
    :online(name) => run.set_online(name, true)
    :crash(name) => run.stop(name)
    :restart(name) => run.restart(name)
    :wait(milliseconds) => run.wait(milliseconds)
    :settle => run.settle()
  }
}
