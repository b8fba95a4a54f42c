#!/bin/sh
# Runs the built program, $PROGRAM, through a long outage with a deep queue.
set -eu

# Bob queues 1,000 commands between the two given steps, and then a week goes by.
check_outage() {
  {
    printf 'clients ann bob\n%s\nbob: create P\n' "$1"
    for task in $(seq 999); do printf 'bob: add P/%s\n' $task; done
    printf '%s\nwait 604800000\n' "$2"
  } > story

  # It takes a few seconds, and minutes if each heartbeat goes through the queue.
  timeout 45 "$PROGRAM" play story > out
  grep -q '^Commands: 1000 accepted, 0 rejected, 0 withdrawn$' out
}

# A queue can be stuck behind either end of the connection, with its client running or not.
for before in 'offline bob' 'crash server'; do
  for after in 'wait 0' 'crash bob'; do check_outage "$before" "$after"; done
done
