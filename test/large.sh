#!/bin/sh
# Runs the built program, $PROGRAM, on long runs, many clients and a deep queue.
set -eu

# Each queued command is reported to its user exactly once.
check_reports() {
  queued=$(grep -c ' queued ' out)
  reported=$(grep -cE ' (confirmed|REJECTED|withdrawn with it:|cancelled) ' out)
  test "$queued" -gt 0
  test "$queued" = "$reported"
}

"$PROGRAM" random --steps 20000 > out
check_reports

"$PROGRAM" random --clients 5000 > out
check_reports

"$PROGRAM" random --steps 1000 --loss 99 --duplicates 99 --crashes 99 --jitter 4294967295 > out
check_reports

# One rejection takes 4,000 commands with it.
{
  printf 'clients ann bob\noffline bob\nann: create P\nbob: create P\n'
  for task in $(seq 2000); do printf 'bob: add P/%s\nbob: assign P/%s to bob\n' $task $task; done
} | "$PROGRAM" play - > out
check_reports
grep -q '^Commands: 1 accepted, 1 rejected, 4000 withdrawn$' out

# A retry queues half of 4,000 kept commands, and splits the rest into 1,000 that are then discarded.
{
  printf 'clients ann bob\noffline bob\nann: create P\nbob: create P\n'
  for task in $(seq 1000); do printf 'ann: add P/%s\n' $task; done
  for task in $(seq 2000); do printf 'bob: add P/%s\nbob: assign P/%s to bob\n' $task $task; done
  printf 'online bob\nsettle\nbob: retry 1 into P\n'
  for task in $(seq 1000); do printf 'bob: discard %s\n' $((2 * task)); done
  printf 'bob: kept\n'
} | "$PROGRAM" play - > out
check_reports
test "$(grep -c ' discarded ' out)" = 2000
grep -q ' nothing is kept$' out
grep -q '^Commands: 3001 accepted, 1 rejected, 4000 withdrawn$' out

# Of 4,000 commands, 200 cancels take two each, and one takes the rest, which are then retried.
{
  printf 'clients ann bob\noffline bob\nbob: create P\n'
  for task in $(seq 2000); do printf 'bob: add P/%s\nbob: assign P/%s to bob\n' $task $task; done
  for task in $(seq 200); do printf 'bob: cancel %s\n' $((2 * task)); done
  printf 'bob: cancel 1\nbob: retry 1 as Q\n'
} | "$PROGRAM" play - > out
check_reports
grep -q '^Commands: 3601 accepted, 0 rejected, 4001 withdrawn$' out

# Ann's 2,000 deletes come after bob has moved every other task, and it's too late to cancel them.
{
  printf 'clients ann bob\nann: create Old\nann: create Keep\n'
  for task in $(seq 2000); do printf 'ann: add Old/%s\n' $task; done
  printf 'settle\noffline ann\n'
  for task in $(seq 2000); do printf 'ann: delete Old/%s\n' $task; done
  for task in $(seq 1000); do printf 'bob: move Old/%s to Keep\n' $((2 * task)); done
  printf 'settle\nonline ann\noffline ann\n'
  for task in $(seq 2000); do printf 'ann: cancel %s\n' $((2002 + task)); done
} | "$PROGRAM" play - > out
check_reports
test "$(grep -c ': that command has already been sent$' out)" = 2000
test "$(grep -c 'REJECTED.*: the task is now in Keep$' out)" = 1000
grep -q '^Commands: 4002 accepted, 1000 rejected, 0 withdrawn$' out

# Whatever fails, no command is queued again twice, or both queued again and discarded.
"$PROGRAM" random --steps 20000 --retries 30 --crashes 10 > out
check_reports
grep -oE '(in place of|discarded|discarded with it:) [a-z]+#[0-9]+' out | sed 's/.* //' > used
test -s used
test -z "$(sort used | uniq -d)"
