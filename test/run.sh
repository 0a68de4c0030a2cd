#!/bin/sh
# Runs the built program, $PROGRAM, on networks of hundreds of nodes.
set -eu

expect_line() {
  grep -qE -- "$2" "$1" || { echo "expected '$2' in $1, but got: $(cat "$1")"; exit 1; }
}

"$PROGRAM" run --nodes 900 --loss 2 --duplication 5 > first
expect_line first '^AGREED'

# A seed repeats its run, and another seed doesn't.
"$PROGRAM" run --nodes 900 --loss 2 --duplication 5 > again
diff first again
"$PROGRAM" run --nodes 900 --loss 2 --duplication 5 --seed 2 > other
test "$(grep ^Decisions first)" != "$(grep ^Decisions other)"

"$PROGRAM" run --liars 100 --tactic flatter > out
expect_line out '^DISAGREED'

"$PROGRAM" run --liars 60 --tactic balance > out
expect_line out '^STALLED'

# Each disagreement that a study lists happens again when it's run alone, with the same camps.
fragile="--nodes 200 --sample 10 --time-limit 10s"
"$PROGRAM" study $fragile --runs 8 --vary liars=0,30 --vary streak=2,20 > study
grep ' decided ' study > findings
while IFS=: read -r options camps; do
  "$PROGRAM" run $fragile $options > out
  expect_line out '^DISAGREED'
  test "$camps" = "$(awk '/^A  /{a=$3} /^B  /{b=$3} END{print " " a " decided A, " b " decided B"}' out)"
done < findings
