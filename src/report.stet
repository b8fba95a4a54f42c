// The text that the command prints.
import ./board { Board }
import ./events { Entry }
import ./screen
import ./world { World, server_name }

// The width of the column that says where something happened.
pub fn name_width(clients: [Text]) -> Int {
  max(server_name.size, clients.map(name => name.char_count()).max() else 0)
}

pub fn transcript(entries: [Entry], width: Int) -> Text {
  var text = ""
  for entry in entries {
    time = "{entry.time}".pad_start(6)
    for line in entry.event.lines() { text.add("{time}  {entry.node.pad_end(width)}  {line}\n") }
  }

  text
}

pub fn summary(run: World, agreed: Board) -> Text {
  var text = if agreed.projects.is_empty() {
    "\nEveryone sees an empty list.\n"
  } else {
    "\nEveryone sees:\n"
  }

  for row in screen.rows(agreed) { text.add("  {row}\n") }

  accepted = run.log().count(decision => decision.verdict is :accepted(_))
  rejected = run.log().count(decision => decision.verdict is :rejected(_))
  withdrawn = run.log().count(decision => decision.verdict is :withdrawn)
  network = run.network
  text.add("Commands: {accepted} accepted, {rejected} rejected, {withdrawn} withdrawn\n")
  text.add("Messages: {network.sent} sent, {network.lost} lost, {network.duplicated} duplicated\n")
  text.add("Crashes: {run.crash_count}\n")
  text
}
