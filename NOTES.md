# Notes

## Open questions about the spec
None.

## Rules that must always hold
1. My screen is the last state that I had from the server, with my pending commands replayed on it
   in the order that I gave them.
2. The server decides each of my commands exactly once, in the order that I gave them, whatever is
   lost, repeated or delayed, and whoever crashes.
3. If something that I created is rejected, the commands that I built on it are withdrawn, and
   I'm told of them together with the rejection, unless I'd cancelled them. No others are withdrawn,
   apart from what I cancel.
4. I hear how each of my commands ended exactly once, and with the reason if it was rejected.
5. Nobody takes or deletes a task that's assigned to me, and no task is left without its project.
6. Once messages get through again, everyone sees the same list as the server.
7. Nobody else deletes a task that I finished unless they saw that I'd finished it when they first
   gave the delete, whatever is lost, repeated or delayed, and whoever crashes. A retry isn't seeing.
8. A script runs the same whichever of the three line ends it uses.
9. Each of my rejected or withdrawn commands stays kept until a retry queues or replaces it, or I
   discard it. It's queued again at most once, whatever is lost, repeated or delayed, and whoever
   crashes.
10. A retried command acts only on what I meant, or on what I put in its place.
11. A cancel takes back the command that I named and those that I built on it, and no others. None
    of them ever takes effect on the server.
12. What I cancel stays kept until I retry or discard it.
13. My delete removes a task only from the project where my screen showed it when I typed or retried
    that delete, whatever is lost, repeated or delayed, and whoever crashes.
14. A retried delete never removes a project because I put my work into it.
15. A command that has been sent can't be cancelled, since the server may accept it.

## Other rules
- A command that the client's own copy refuses isn't queued. The user is told why at once, and the
  server never sees it.
- A pending command that no longer works has no effect on the view, but stays pending, since the
  server may yet accept it.
- The server decides a withdrawn command, once, like any other. The client tells its user as soon as
  it hears of the rejection, and goes on sending the command until the server has withdrawn it too.
- A command depends on the creation of each project and task that it names, and on whatever those
  depend on. It isn't pointed at someone else's project or task of the same name.
- `P/T` names both P and T, and a command depends on both. So if I move a task into a project that's
  then rejected, what I did to it there is withdrawn too.
- A command's names are looked up on its user's screen when it's given, and never again. A name that
  isn't there is refused, and the script goes on. So is a command for a client that has crashed.
- A command other than a delete follows its task. If the task turns out to be in another project, it
  acts on it there.
- Names are compared exactly, so Launch and launch are different projects. Names that only look
  alike, such as two spellings of é or one with a zero-width space, are different names too.
- A script's assignee has to be one of its clients, and no client can be called `server`.
- A finished task can't be assigned, released or finished again. Anyone may move any task. Moving a
  task to the project that it's in is refused, as its title is taken.
- A delete of a task that bob finished is rejected with `the task was finished by bob`, unless it's
  bob's own or its user's screen showed the task as done by bob when it was given. What they see
  afterwards doesn't count, even in a retry, but they can type the delete again.
- A delete of a task that's in another project is rejected with `the task is now in Keep`, whoever
  moved it, unless the task is missing, someone else's or finished unseen, as those reasons come
  first. A task that was moved away and back is deleted. A new project with the old name is another
  project.
- Replay follows those two rules too, so the row is on the screen while such a delete is pending.
- A retried delete goes by where its task is once the retry's earlier commands have been queued, as
  if they'd been typed one by one.
- A rejected delete withdraws nothing. Later commands are judged with the task still there.
- A command that depends on several rejected creations is reported with the first of them.
- A command that a retry leaves kept under its own number can be retried like a rejected one, with
  `as` or `into` if it's of the right kind.
- If the screen refuses a command that's retried with `as` or `into`, that name or project is
  forgotten. `into` on an `add` or `move` doesn't make P stand for the old project in other commands.
- A retried command depends on the project that its task is in now, and not the one that it was in.
  So it goes ahead even if an earlier move of its task stays kept.
- A retried command whose task is missing has the reason `the task doesn't exist`, before any other.
- A retry's new commands go in one message, and it sends none if it queues nothing. If it queues
  any, it has one chance of crashing its client, after all of it is saved. `kept`, `discard` and
  `cancel` have none.
- A command's number may have leading zeros, as a `wait` may. It's printed without them.
- A command counts as sent once a message with it has left its client, even if that's lost or the
  server is down, since the client can't tell. Nothing leaves a client that's offline or crashed.
- Only the command that a cancel names has to be unsent. Those that depend on it go with it even if
  they were sent, since the server can't decide them first.
- A cancelled command stays kept where it is if something that it depends on is later rejected or
  cancelled, and isn't reported again with that.
- A client sends each command at once. It sends all its undecided commands, and asks for what it has
  missed, only when it comes online and at each heartbeat, which is every 100 ms plus twice the
  jitter. So after it misses a patch, its verdicts wait for one of those.
- What a client sent before it went offline or crashed may still arrive and be decided.
- A verdict that arrived just before a crash is shown after the restart. A restart prints only the
  rows that have changed since the screen was last drawn.
- A node that crashes by chance has an even chance of restarting at each heartbeat. One that a script
  crashes stays down until the script restarts it or ends, and `settle` doesn't wait for it.
- A step that changes nothing, such as restarting a node that's up, prints nothing.
- In a random run, a step that falls to a crashed client gives no command.
- A made-up user picks any of their kept commands, and then discards it or retries it in one of the
  forms that fit it. They never list what's kept.
