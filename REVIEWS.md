# Reviews

## 2027-01-07, after `cancel` was added
**No bug was found.**

### What was tried
- 6,000 drawn scripts, with every kind of step and mixed line ends, against a separate simulator
  that was written for this review. Every timed line matched. They had cancels of retries, retries
  of cancels, chains of stand-ins, and crashes and outages between them.
- Each of those twice more, with drawn faults: up to 90% loss and crashes, duplicates and jitter.
  Every command was decided once and reported once, as the server had decided it. Nothing cancelled
  was accepted, nothing kept was used twice, and each screen's changes added up to the final list.
- Numbers at and past their limits, signs, leading zeros, clients and projects named like keywords,
  emoji, Persian, control characters, bad UTF-8, an empty script, and two scripts joined together.
- A script through a link or a pipe, a folder in its place, a full disk for the output, and the
  program piped into itself.
- Large runs: 65,535 clients, 100,000 random steps, the longest `wait`, 2,000 rejections that were
  each retried, and 5,000 tasks with and without faults.

### For the owner to decide
Each of these follows README.md or NOTES.md, but could hurt a user. `;` stands for a line end.

1. **An online user can't cancel a slip.** `clients bob; bob: create Lanuch; bob: cancel 1` is
   refused with `that command can't be cancelled`, though bob#1 is pending, and Lanuch is created.
   That's the slip that the ticket opens with. It's the same if the server was down all along. The
   reason doesn't tell bob that he's too late. This is the open question in NOTES.md.
2. **Cancelling a move leaves a delete that followed it.** With ann's P/T and Old on his screen:
   `offline bob; bob: move P/T to Old; bob: delete Old/T; bob: cancel 1`. He's told only
   `cancelled bob#1`. The delete stays pending, and removes P/T for everyone under the words
   `delete Old/T`. A command depends only on creations, so he has to cancel the delete as well.
3. **`retry … into` can delete someone else's project.** `clients ann bob; offline bob;
   ann: create P; bob: create P; bob: delete P; online bob; settle; bob: retry 1 into P` deletes
   ann's P, if it's empty. bob only ever meant to delete his own. The retry prints that it queued
   the delete, but he's online, so it's too late to cancel.
4. **Large lists take minutes.** One user adding 20,000 tasks to a project took 140 s, against 6 s
   for 5,000. Cancelling 5,000 queued adds one by one, newest first, took 51 s, against 3 s for
   2,000. A week's `wait` with 50 idle clients took 41 s. Other runs shared the machine. An earlier
   ticket accepted the time that long runs take, so these aren't counted as bugs.

## 2027-01-07, a second review, of what the first left out
**No bug was found.**

### What was tried
- The middle of runs with faults, where the first review checked how they ended. A separate checker
  read each transcript. Every screen had to be a state that the server had had, with the pending
  commands replayed on it. It worked out every verdict, reason, retry and cancel for itself.
  - 6,000 `random` runs, with and without `--retries`, and up to 95% loss, 99% duplicates and 90%
    crashes. 5,974 matched. It gave up on 26, where it couldn't tell which state a client held.
  - 2,000 scripts under the same faults, grown a step at a time so that few steps are refused. All
    matched. Of their 4,953 cancels, 1,273 were online, and 118 also took back a dependent that had
    been sent. No cancel of a pending command that was certainly unsent was refused.
  - As a check on the checker, a line was dropped from each of 200 transcripts. None of those passed.
- The tickets' promise that other runs print what they did before, about as fast. 4,300 runs gave
  the same bytes as builds from before `retry` or `cancel`, and four long runs took about as long.
- The measured rates of loss, duplicates and crashes, and the spread of the jitter.
- Options that are repeated, misplaced or past their limits, odd file names, UTF-16, closed input
  and output, non-blocking pipes, and a script that arrives in pieces, cut within an é and a CR LF.
- 5,000 rejections at once, a chain of 5,000 stand-ins, a restart after each of 2,000 queued
  commands, a 10 MB name, ten million comments, and 200 clients at 99% loss and crashes. None took
  more than about 6 s.

### For the owner to decide
The first review's four points are still open. These also follow README.md or NOTES.md.

5. **A late delete removes a task that someone has since moved to keep it.** With Old/T and Keep on
   both screens: `offline ann; ann: delete Old/T; bob: move Old/T to Keep; settle; online ann`.
   Keep/T is deleted. ann is told ``confirmed … `delete Old/T` ``, and her screen never shows the
   move. Had bob claimed or finished the task, her delete would have been rejected.
6. **`settle` doesn't wait for a message that's on its way from a client that has gone offline.**
   `clients ann bob; ann: create P; offline ann; settle; bob: add P/T` refuses bob's add with
   `the project doesn't exist`, and the server accepts P 9 ms later. The script needs a `wait`.
7. **Steps can be skipped without a word if their line end is missing or unusual.** The one line
   `clients ann bob ann: create P` is read as five clients, and so it is with a form feed after
   `bob`. A comment that ends in U+2028 hides the step after it. Each prints an empty list, and
   exits with 0.
8. **Reconnecting under a long delay takes a lot of memory.** With the server down and
   `--jitter 100000`, 3,000 adds that were each followed by `offline bob; online bob` took 1.8 GB.
   An earlier ticket accepted a catch-up for each reconnection.
