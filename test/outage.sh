#!/bin/sh
# Runs the built program, $PROGRAM, through a long outage with a deep queue.
set -eu

# Bob queues 1,000 commands after one step, and then a week goes by.
check_outage() {
  {
    printf 'clients ann bob\n%s\nbob: create P\n' "$1"
    for task in $(seq 999); do printf 'bob: add P/%s\n' $task; done
    printf 'wait 604800000\n'
  } > story

  # It takes a few seconds, and minutes if each heartbeat goes through the queue.
  timeout 45 "$PROGRAM" play story > out
  grep -q '^Commands: 1000 accepted, 0 rejected, 0 withdrawn$' out
}

check_outage 'offline bob'
