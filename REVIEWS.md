# Reviews

## 2027-01-07, after `cancel` was added
**No bug was found.**

### What was tried
- 6,000 drawn scripts, with every kind of step and mixed line ends, against a separate simulator
  that was written for this review. Every timed line matched. They had cancels of retries, retries
  of cancels, chains of stand-ins, and crashes and outages between them.
- Each of those twice more, with drawn faults: up to 90% loss and crashes, duplicates and jitter.
  Every command was decided once and reported once, as the server had decided it. Nothing cancelled
  was accepted, nothing kept was used twice, and each screen's changes added up to the final list.
- Numbers at and past their limits, signs, leading zeros, clients and projects named like keywords,
  emoji, Persian, control characters, bad UTF-8, an empty script, and two scripts joined together.
- A script through a link or a pipe, a folder in its place, a full disk for the output, and the
  program piped into itself.
- Large runs: 65,535 clients, 100,000 random steps, the longest `wait`, 2,000 rejections that were
  each retried, and 5,000 tasks with and without faults.

### For the owner to decide
Each of these follows README.md or NOTES.md, but could hurt a user. `;` stands for a line end.

1. **An online user can't cancel a slip.** `clients bob; bob: create Lanuch; bob: cancel 1` is
   refused with `that command can't be cancelled`, though bob#1 is pending, and Lanuch is created.
   That's the slip that the ticket opens with. It's the same if the server was down all along. The
   reason doesn't tell bob that he's too late. This is the open question in NOTES.md.
2. **Cancelling a move leaves a delete that followed it.** With ann's P/T and Old on his screen:
   `offline bob; bob: move P/T to Old; bob: delete Old/T; bob: cancel 1`. He's told only
   `cancelled bob#1`. The delete stays pending, and removes P/T for everyone under the words
   `delete Old/T`. A command depends only on creations, so he has to cancel the delete as well.
3. **`retry … into` can delete someone else's project.** `clients ann bob; offline bob;
   ann: create P; bob: create P; bob: delete P; online bob; settle; bob: retry 1 into P` deletes
   ann's P, if it's empty. bob only ever meant to delete his own. The retry prints that it queued
   the delete, but he's online, so it's too late to cancel.
4. **Large lists take minutes.** One user adding 20,000 tasks to a project took 140 s, against 6 s
   for 5,000. Cancelling 5,000 queued adds one by one, newest first, took 51 s, against 3 s for
   2,000. A week's `wait` with 50 idle clients took 41 s. Other runs shared the machine. An earlier
   ticket accepted the time that long runs take, so these aren't counted as bugs.
