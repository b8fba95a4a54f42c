# Instant Edits, Later Verdicts

This program simulates a shared list of projects and tasks that responds at once, even though a
server has the last word. It's for app teams who want to see how such a design behaves when messages
are lost and machines crash. It runs a server and several clients, one for each user, and prints how
each screen changes and why any command was turned down.

A client shows its user's command straight away, and queues it for the server. The command is
*pending* until the client hears how it ended. The server gives each command one *verdict*: it's
*accepted*, it's *rejected* with a reason, or it's *withdrawn* because it was cancelled or depends
on one that failed. Adding a task, for instance, *depends on* the command that created its project.
The server sends its news to the clients in *patches*. When one arrives, a client goes back to the
server's list and *replays* its pending commands on top of that.

## An example
This script is examples/offline.txt:

    # While he's offline, bob builds on a project whose name ann has just taken.
    clients ann bob
    offline bob
    ann: create Launch
    settle
    bob: create Launch
    bob: add Launch/Docs
    bob: assign Launch/Docs to bob
    bob: create Office
    online bob

Build the program, and play the script:

    stet build
    tmp/main play examples/offline.txt

The second command prints this:

         0  bob     goes offline
         0  ann     queued ann#1 `create Launch`
         0  ann       + Launch
        10  server  accepts ann#1
        20  ann     confirmed ann#1 `create Launch`
        20  bob     queued bob#1 `create Launch`
        20  bob       + Launch
        21  bob     queued bob#2 `add Launch/Docs`
        21  bob       + Launch/Docs (unclaimed)
        22  bob     queued bob#3 `assign Launch/Docs to bob`
        22  bob       ~ Launch/Docs (unclaimed) -> Launch/Docs (assigned to bob)
        23  bob     queued bob#4 `create Office`
        23  bob       + Office
        24  bob     comes online
        34  server  rejects bob#1: there's already a project called Launch
        34  server  withdraws bob#2
        34  server  withdraws bob#3
        34  server  accepts bob#4
        44  ann       + Office
        44  bob     REJECTED bob#1 `create Launch`: there's already a project called Launch
        44  bob       withdrawn with it: bob#2 `add Launch/Docs`
        44  bob       withdrawn with it: bob#3 `assign Launch/Docs to bob`
        44  bob     confirmed bob#4 `create Office`
        44  bob       - Launch
        44  bob       - Launch/Docs (assigned to bob)
        44  bob       + Launch

    Everyone sees:
      Launch
      Office
    Commands: 2 accepted, 1 rejected, 2 withdrawn
    Messages: 6 sent, 0 lost, 0 duplicated
    Crashes: 0

Each line has the time in milliseconds, the *node* (the server or a client), and what happened
there. `bob#2` is bob's second command. Rows of a screen come (`+`), go (`-`) or change (`~`). Here
bob's Launch gives way to ann's, and the two commands that he built on it go with it. At the end of
any run, every node comes back and catches up, and the list that they agree on is printed.

## Running it
`play` follows a script, which it reads from standard input if the file is `-`. `random` makes up
users, and takes `--clients` (3 by default) and `--steps` (30). Both take options that add faults:

    tmp/main play examples/race.txt --loss 50 --jitter 200 --seed 3
    tmp/main random --clients 4 --steps 100 --crashes 10 --retries 30

The same options always give the same run. A bad option or script exits with 2, before anything is
run. The last two columns of this table are the defaults.

| Option | What it sets | `play` | `random` |
|-|-|-:|-:|
| `--loss` | The percent of messages that are lost, up to 99 | 0 | 20 |
| `--duplicates` | The percent that arrive twice, up to 99 | 0 | 10 |
| `--jitter` | The most milliseconds of extra delay, which reorders messages | 0 | 80 |
| `--crashes` | The percent of commands and patches that crash their node, up to 99 | 0 | 2 |
| `--retries` | The percent of steps that a user who has kept work spends on retrying or discarding some, up to 99 | | 0 |
| `--seed` | Which random choices are made | 1 | 1 |

## Scripts
A script begins with a line such as `clients ann bob`, and has one step on each line after it. A
line that starts with `#` is a comment. A name is one word with no slash. Lines end with LF, CR LF
or a CR alone, in any mix. See examples/.

A client's name can't end with a colon, though it may have one elsewhere. So a command that's run
into the first line, as in `clients ann bob ann: create P`, makes a bad script. Any other word on
that line is taken as a client, so `clients ann bob settle` has three clients and no step.

| Step | What it does |
|-|-|
| `ann: create P` | Creates a project, if the name is free |
| `ann: add P/T` | Adds a task, if the project has none with that title |
| `ann: assign P/T to bob` | Assigns a task, if it's unclaimed |
| `ann: release P/T`, `ann: finish P/T` | Gives up or finishes a task, if it's assigned to ann |
| `ann: move P/T to Q` | Moves a task, if Q has none with that title |
| `ann: delete P/T` | Deletes a task, unless it's assigned to someone else, or done by someone else and ann's screen didn't show that, or no longer in P |
| `ann: delete P` | Deletes a project, if it's empty |
| `ann: cancel 1` | Takes back ann#1 and the commands that depend on it, if it's pending and hasn't been sent |
| `ann: kept` | Lists ann's kept work, by number |
| `ann: discard 1` | Forgets ann#1 and those kept with it |
| `ann: retry 1` | Gives them again, in order, as new commands |
| `ann: retry 1 as NAME` | Does so with a new name or title for a `create` or an `add` |
| `ann: retry 1 into P` | Does so with P in place of a `create`, or as the destination of an `add` or a `move` |
| `offline ann`, `online ann` | Cuts or restores a client's connection |
| `crash ann`, `restart ann` | Stops or starts a client, or `server`. It keeps only what it saved |
| `wait 50` | Lets 50 ms pass. A command takes 1 ms, and a message 10 ms plus jitter |
| `settle` | Waits until every client that can reach the server has caught up. It doesn't wait for what an offline or crashed client sent earlier |

## Kept work
A client keeps each rejected or cancelled command under its number, with its reason and the commands
that went with it. Kept work outlives crashes, and has no effect on any screen. The steps that deal
with it take 1 ms each, and work offline. A number is from 1 to 4294967295.

In examples/retry.txt, bob's `create Launch` loses to ann's, so he puts his work into her project.
She has a Docs there too, so his stays kept, with its assignment, until he gives it a new title.
These are some of the lines that `tmp/main play examples/retry.txt` prints:

    46  bob     retries bob#1 into Launch
    46  bob     kept bob#2 `add Launch/Docs`: the project already has a task called Docs
    46  bob       kept with it: bob#3 `assign Launch/Docs to bob`
    46  bob     queued bob#5 `add Launch/Logo`, in place of bob#4
    46  bob       + Launch/Logo (unclaimed)
    47  bob     retries bob#2 as Manual
    47  bob     queued bob#6 `add Launch/Manual`, in place of bob#2
    47  bob     queued bob#7 `assign Launch/Manual to bob`, in place of bob#3
    47  bob       + Launch/Manual (assigned to bob)

- A kept command means the projects and tasks that it did when it was given, or whatever retries
  have put in their place, and never something else of the same name. That's why bob is
  assigned his Manual, and not ann's Docs. It follows its task, wherever that is.
- Each is queued as if it had been typed now, and may be rejected and kept again. A retry is saved
  all at once, but the server decides its commands one by one.
- One that the screen refuses stays kept, in its original words, under its own number and with the
  new reason. Those that depend on it are kept with it, and the rest go ahead.
- A kept `delete P` follows a `create` that was retried plainly or with `as`. It doesn't pass to a
  project that `into` gave, whether that took the place of P or of something that had replaced P. It
  then stays kept, with `the project doesn't exist`, whenever it's retried.
- Retrying doesn't count as seeing that a task was finished. To delete it anyway, type the delete.
- A delete that was rejected because its task had moved is retried where the task is now, so
  `delete Old/T` is queued as `delete Keep/T`.

A step is refused, and changes nothing, for the first of these that applies: the app isn't running,
nothing is kept under that number (being kept with another doesn't count), that command can't be
retried that way, or the project of `into` doesn't exist. examples/retries/ shows each of them.

## Cancelling
In examples/cancels/slip.txt, bob is offline, and takes back a slip with `cancel 1`. Among the lines
that it prints are these:

    4  bob     cancelled bob#1 `create Lanuch`
    4  bob       cancelled with it: bob#2 `add Lanuch/Docs`
    4  bob       cancelled with it: bob#4 `assign Lanuch/Docs to bob`
    4  bob       - Lanuch
    4  bob       - Lanuch/Docs (assigned to bob)

His other commands stay pending, even if they no longer work. The cancelled ones are kept under 1,
with the reason `it was cancelled`, so he can `retry 1 as Launch` or `discard 1`. A cancel takes
1 ms, outlives crashes and sends no message of its own. The server withdraws each of the commands in
its turn, and bob hears no more of them. Made-up users never cancel.

**A command that has been sent can't be cancelled,** since the server may have accepted it. An
online client sends each command at once, so this is mostly for work that's done offline. A cancel
is refused with `the app isn't running` if the client has crashed, with
`that command can't be cancelled` if the command isn't pending, and with
`that command has already been sent` if it's pending but too late.

## How long a run takes
A restart replays all of the server's verdicts, and each patch or cancel redraws a whole list, so
the time for a run grows faster than its length. 100,000 random steps take about 8 seconds and
250,000 about 50. Adding 5,000 tasks takes about 5. Each client asks the server for news at a
regular *heartbeat*. A `wait` plays every one of those, so a week's takes about 2 seconds.

## What's proved
`stet prove` checks the statements below for every possible run, whatever is lost, repeated or
delayed, and whoever crashes. They're about what the server and the clients do with what they're
given. Getting a script's steps to them, and printing what happens, are only tested. No proof says
that a run ends, or that it never stops with an error.

A client's *view* is the list that its screen is drawn from. A *notice* tells a user how a command
ended. The server's *log* is its verdicts, in order. A *typed* command is one that a user has just
given in words, as opposed to one that a retry gives again.

**The list**
- No task is without its project. No two projects share a name, and no two tasks in a project share
  a title. So a name that's looked up on a screen finds the one thing of that name, if there is one.
- A typed command depends on just the projects and tasks that it names. `P/T` names both P and T.
- The list refuses a command only for a reason that's true, and allows it if there's no such reason.
  It then makes the change that was asked for. A task can be assigned just when it's unclaimed.
- On the server, nobody else's command takes or deletes a task that's assigned to you.
- On the server, a task that you finished stays done by you until it's deleted. A delete carries a
  note of who its user saw had finished the task, and someone else's works only if that names you.
  A typed delete names you just when its user's view showed the task as done by you.
- A delete also carries the project that its user's view had the task in when the delete was queued,
  whether it was typed or retried. On the server and in a replay, a task goes only by a delete of
  it, and only from that project.

**The server**
- It decides a command when it's the next from its client, and otherwise ignores it. Its log has
  each client's commands in order, with no gap and no repeat, and none that its user didn't give. A
  restart keeps the log.
- It withdraws a command just when that was cancelled, or depends on one that was rejected or
  withdrawn. It accepts any other that the list allows, and rejects the rest with the list's reason.

**A client**
- Its view always equals the last list that it had from the server, with its pending commands
  replayed in the order that they were given, including after a restart. That list is one that the
  server really had.
- Once a typed command's names have been looked up, it's queued just when the view allows it. No
  command's number is used twice.
- The message that it makes for the server at each heartbeat has just the commands that it has no
  verdict for, oldest first, including the withdrawn and cancelled ones.
- Each verdict that it gets is for the oldest of those, and it withdraws the same commands as the
  server does.
- When it learns of a rejection, it takes out of its queue just the commands that depend on it,
  directly or through each other, and saves one notice with those and the server's reason.
- Each command that it queued is either pending or in exactly one notice, and each notice is true.
  A notice stays saved until it's told to its user, and none is told twice.

**Cancelling**
- A cancel is allowed only if the command is pending, is in no message that's on its way, and hasn't
  been decided. A refused cancel changes nothing.
- A client saves a list of the commands that it hasn't sent yet. While it's running, it lets you
  cancel any pending command on that list, and refuses just the other pending ones as already sent.
  That a command stays on the list until it's really sent is only tested.
- A cancel takes out of the queue just that command and those that depend on it, directly or through
  each other. It saves one notice with those, and keeps them under that number as cancelled.
- The server never accepts a command that its user was told is cancelled.

**Kept work**

A retry can *replace* a project or a task whose creation failed. The replacement is what the retried
`create` or `add` makes, or the project that `into` gave for a `create`. If a replacement fails too,
it can be replaced in its turn.
- Each rejected, withdrawn or cancelled command is kept, unchanged, until a retry queues it again,
  `into` replaces it or it's discarded. Only one of those happens to it, and only once. No other
  command is kept.
- A discard forgets just what's under its number. A retry queues or replaces only commands that are
  under its number. If the client refuses either step, the client is left as it was.
- A retried command asks for the same thing as the kept one, apart from what `as` or `into` changes.
  It acts on the same projects and tasks, or on their latest replacements. That the client remembers
  those replacements from one command to the next is only tested.
- Retrying a delete never counts as seeing that its task was finished.
- A retried delete of a project is of that same project, or of one that its own user created. It's
  never queued if the client remembers that `into` replaced that project, or replaced any of the
  projects that took its place.

**Catching up**
- If `settle` returns, and the script hasn't left the server crashed, then each client that the
  script hasn't left offline or crashed has a verdict for all its commands, and its view is the
  server's list. At the end of a run, that's so for every client.

## What's only tested
`stet test --scripts` runs the tests. Some of them compare whole runs, with random faults, against a
separate, plain model of the rules. These are the things that the proofs leave out, and that only
the tests check:
- That the clients' messages are sent and answered, so that every command is decided in the end,
  every notice is told, and a run ends.
- That a user's words become a command whenever their names are on the screen, and the right one.
  Only looking up each name, what the command depends on, and what a delete notes that its user saw,
  are proved.
- That a `cancel`, `retry` or `discard` reaches its client with the right number, and that a cancel
  sends no message.
- That rejected work is kept under the rejected command's number, with the server's reason.
- Which commands a retry tries and in what order, which are kept with which, and that `as` and
  `into` reach the first command and no other. Also that a retry is refused only for one of the four
  reasons given above, and that a command stays kept only if the screen refuses it or one that it
  depends on.
- Which reason is given when several are true, or when a name isn't on the screen.
- That a long outage is quick to run, and that only a few copies of any command or verdict are on
  their way at once.
- What's printed: the wording, and that the changes add up to the right screen. So it's only tested
  that the view that a delete goes by is what had been printed.
- The options, reading scripts with any line ends, and the simulation's clock, faults and crashes.
  Of the network, it's proved only that it never makes up or alters a message.

One rule is checked as it runs: at the end, the view that each client last drew equals the server's
list. A failure stops the program. The disks are simulated, and a save is all or nothing.

## The code
The program is in src/, and only `main` does any input or output.

| Module | What it has |
|-|-|
| `commands`, `board` | The commands, and what each does to the list |
| `actions` | Each step that a user can type, how it's read and worded, and how its names are looked up |
| `messages` | What the server and the clients send each other |
| `server` | The server |
| `client` | A client's view and queue. The rest of it is in client/, as the next rows say |
| `client/disk` | What a client saves, and the claims that always hold of that |
| `client/verdicts`, `client/cancel` | Taking in a patch, and taking back a command |
| `client/kept` | Setting aside a rejected or cancelled command with its dependents, and listing or discarding it |
| `client/retry`, `client/stand_ins` | Retrying, and the record of what has replaced what |
| `history`, `client/lemmas` | Terms and lemmas that only the proofs use |
| `world`, `network` | The simulated clock, crashes and network that the nodes run on |
| `script`, `crowd` | Where steps come from: a script, or made-up users |
| `events`, `screen`, `report` | What's printed |

A module's tests are beside it, in a .tests file of the same name. deletes.tests, kept_work.tests
and cancels.tests play out short scenes, with the helpers in scenes.tests. crowd.tests and
races.tests draw whole runs, which checked_run.tests compares with the model in model.tests. The
model and the claims' spec functions may look like copies of the code. Keep them apart from it, so
that one slip can't change both. The scripts in test/ try the built program, mostly on large inputs.

Every example in examples/ is run as a test. To add one, put its script in NAME.txt and its output
in NAME.out. If it needs options, put the whole list of arguments in NAME.args.
