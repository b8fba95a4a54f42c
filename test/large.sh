#!/bin/sh
# Runs the built program, $PROGRAM, on long runs, many clients and a deep queue.
set -eu

# Each queued command is reported to its user exactly once.
check_reports() {
  queued=$(grep -c ' queued ' out)
  reported=$(grep -cE ' (confirmed|REJECTED|withdrawn with it:) ' out)
  test "$queued" -gt 0
  test "$queued" = "$reported"
}

"$PROGRAM" random --steps 20000 > out
check_reports

"$PROGRAM" random --clients 5000 > out
check_reports

"$PROGRAM" random --steps 1000 --loss 99 --duplicates 99 --crashes 99 --jitter 4294967295 > out
check_reports

# One rejection takes 4,000 commands with it.
{
  printf 'clients ann bob\noffline bob\nann: create P\nbob: create P\n'
  for task in $(seq 2000); do printf 'bob: add P/%s\nbob: assign P/%s to bob\n' $task $task; done
} | "$PROGRAM" play - > out
check_reports
grep -q '^Commands: 1 accepted, 1 rejected, 4000 withdrawn$' out
