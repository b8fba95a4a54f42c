# Notes

## Rules that must always hold
These hold whatever is lost, repeated or delayed, and whoever crashes.

1. My screen is the last state that I had from the server, with my pending commands replayed on it
   in the order that I gave them.
2. The server decides each of my commands exactly once, in the order that I gave them.
3. If something that I created is rejected, the commands that depend on it are withdrawn, and I'm
   told of them together with the rejection, unless I'd cancelled them. No others are withdrawn,
   apart from what I cancel.
4. I hear how each of my commands ended exactly once, and with the reason if it was rejected.
5. Once messages get through again, everyone sees the same list as the server.
6. Nobody takes or deletes a task that's assigned to me, and no task is left without its project.
7. Nobody else deletes a task that I finished unless they saw that I'd finished it when they first
   gave the delete. A retry isn't seeing.
8. My delete removes a task only from the project where my screen showed it when I typed or retried
   that delete.
9. A cancel takes back the command that I named and those that depend on it, and no others. None of
   them ever takes effect on the server, so I can't cancel a command that has been sent.
10. Each of my rejected, withdrawn or cancelled commands stays kept until a retry queues or replaces
    it, or I discard it. It's queued again at most once.
11. A retried command acts only on what I meant, or on what I put in its place. But a retried delete
    never removes a project because I put my work into it.
12. A script runs the same whichever of the three line ends it uses.

## Other rules
These are the ones that neither SPEC.md nor README.md gives.

### Names
- A command's names are looked up on its user's screen when it's given, and never again, so it isn't
  pointed at someone else's project or task of the same name. But a command other than a delete
  follows its task into another project.
- Names are compared exactly, so Launch and launch are different projects. So are names that only
  look alike, such as two spellings of é or one with a zero-width space.
- A script's assignee has to be one of its clients, and no client can be called `server`.
- A command's number may have leading zeros, as a `wait` may. It's printed without them.

### Commands
- A command is refused at once if a name isn't on its user's screen, that screen doesn't allow it,
  or its client has crashed. The user is told why, the server never sees it, and the script goes on.
- A pending command that no longer works has no effect on the screen, but stays pending, since the
  server may yet accept it. So a task's row comes back while a delete that would be rejected is
  pending.
- A finished task can't be assigned, released or finished again. Anyone may move any task. Moving a
  task to the project that it's in is refused, as its title is taken.
- A task's delete is rejected for the first of these that applies: the task is missing, it's
  assigned to someone else, someone else finished it unseen (`the task was finished by bob`), or
  it's in another project, whoever moved it (`the task is now in Keep`). A task that was moved away
  and back is deleted. A new project with the old name is another project.

### What depends on what
- A command depends on the creation of each project and task that it names, on whatever those depend
  on, and on nothing else. `P/T` names both P and T, so if I move a task into a project that's then
  rejected, what I did to it there is withdrawn too. A rejected delete withdraws nothing, and later
  commands are judged with the task still there.
- A retried command names the project that its task is in once the retry's earlier commands have
  been queued, and not the one that it was in. So it goes ahead even if an earlier move of its task
  stays kept, and that's the project that a retried delete goes by.
- A command is reported and kept just once, with the first rejection or cancel that reaches it. It
  stays there if something else that it depends on is later rejected or cancelled.
- A client tells its user of a withdrawn command as soon as it hears of the rejection, and goes on
  sending it until the server has withdrawn it too.

### Retrying and cancelling
- A command that a retry leaves kept under its own number can be retried like a rejected one, with
  `as` or `into` if it's of the right kind.
- If the screen refuses a command that's retried with `as` or `into`, that name or project is
  forgotten. `into` on an `add` or `move` doesn't make P stand for the old project in other
  commands.
- A retried command whose task is missing has the reason `the task doesn't exist`, before any other.
- A command counts as sent once a message with it has left its client, even if that's lost or the
  server is down, since the client can't tell. Only the command that a cancel names has to be
  unsent. Those that depend on it go with it even if they were sent, since the server can't decide
  them first.

### Messages and crashes
- A client sends each command at once, and a retry's commands in one message, if it queues any. It
  sends all its undecided commands, and asks for what it has missed, only when it comes online and
  at each heartbeat, which is every 100 ms plus twice the jitter. So after it misses a patch, its
  verdicts wait for one of those.
- Nothing leaves a client that's offline or crashed, but what it sent before may still arrive and be
  decided.
- A step that queues any commands has one chance of crashing its client, after all of them are
  saved. A user's other steps have none.
- A node that crashes by chance has an even chance of restarting at each heartbeat. One that a
  script crashes stays down until the script restarts it or ends, and `settle` doesn't wait for it.
- A verdict that arrived just before a crash is shown after the restart. A restart prints only the
  rows that have changed since the screen was last drawn.
- A step that changes nothing, such as restarting a node that's up, prints nothing.

### Random runs
- A step that falls to a crashed client gives no command.
- A made-up user picks any of their kept commands, and then discards it or retries it in one of the
  forms that fit it. They never list what's kept.
