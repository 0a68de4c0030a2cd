#!/bin/sh
# Runs the built program, $PROGRAM, on networks of hundreds of nodes, and then at its limits.
set -eu

expect_line() {
  grep -qE -- "$2" "$1" || { echo "expected '$2' in $1, but got: $(cat "$1")"; exit 1; }
}

# --- Verdicts

"$PROGRAM" run --nodes 900 --loss 2 --duplication 5 > first
expect_line first '^AGREED'

"$PROGRAM" run --liars 100 --tactic flatter > out
expect_line out '^DISAGREED'

"$PROGRAM" run --liars 60 --tactic balance > out
expect_line out '^STALLED'

# --- Seeds

# A seed repeats its run, and another seed doesn't.
"$PROGRAM" run --nodes 900 --loss 2 --duplication 5 > again
diff first again
"$PROGRAM" run --nodes 900 --loss 2 --duplication 5 --seed 2 > other
test "$(grep ^Decisions first)" != "$(grep ^Decisions other)"

# A seed that a student wrote down still gives the same run. This one is in README.md.
"$PROGRAM" run --liars 15 --streak 3 --seed 9 > seed9
expect_line seed9 '^  decided B: 169$'
expect_line seed9 '^Answers:   78068 counted, 3178 too late, 0 repeated$'

# Explaining that seed starts with the same report, and leads to the same decision.
"$PROGRAM" explain --liars 15 --streak 3 --seed 9 --every 3ms --follow '169, 0-2' > explained
head -n "$(wc -l < seed9)" explained | diff seed9 -
expect_line explained '^Node 169 started with B, and decided B at 0.903s\.$'

# --- Studies

# Each disagreement that a study lists happens again when it's run alone, with the same camps.
fragile="--nodes 200 --sample 10 --time-limit 10s"
"$PROGRAM" study $fragile --runs 8 --vary liars=0,30 --vary streak=2,20 > study
grep ' decided ' study > findings
while IFS=: read -r options camps; do
  "$PROGRAM" run $fragile $options > out
  expect_line out '^DISAGREED'
  test "$camps" = "$(awk '/^A  /{a=$3} /^B  /{b=$3} END{print " " a " decided A, " b " decided B"}' out)"
done < findings

# A study of the default 100 runs lists every one of them, and says the same each time.
"$PROGRAM" study --liars 100 --streak 3 > study
expect_line study '^100 runs, from seed 1\.$'
expect_line study '^ +0 +0 +100 '
test "$(sed -n 's/^  --seed \([0-9]*\): .* decided .*/\1/p' study)" = "$(seq 100)"
"$PROGRAM" study --liars 100 --streak 3 > again
diff study again

# --- The limits

# One short poll for each node keeps the largest networks quick.
hasty="--sample 1 --streak 1 --start 1:0 --tactic stubborn"

# The most nodes, in a run, an explanation and a restart.
"$PROGRAM" run $hasty --nodes 100000 --liars 1000 > out
expect_line out '^A  +99000 '
expect_line out '^MISLED'

"$PROGRAM" explain $hasty --nodes 100000 --liars 1000 --follow 98000-98999 > explained
expect_line explained '^Polls in all: 99000 won, 0 split, 0 short, 0 open$'
expect_line explained '^Node 98999 started with A'

# No answer arrives within 10ms, so each node's first poll is cut off.
"$PROGRAM" explain $hasty --nodes 100000 --liars 1000 --restart 10ms > explained
expect_line explained '^Polls in all: 99000 won, 0 split, 99000 short, 0 open$'

# The largest case of a study.
"$PROGRAM" study $hasty --runs 100000 --liars 200 > study
expect_line study '^ +0 +0 +100000 +100000 '
expect_line study '^  --seed 1-100000$'

# The most rows and the most followed nodes. With every node followed, each poll has its own line.
"$PROGRAM" explain --nodes 1000 --loss 20 --every 3ms --follow 0-999 > explained
test "$(grep -cE '^ *[0-9]+\.[0-9]+s ' explained)" = 10000
started=$(awk '/^Polls: /{print $2}' explained)
test "$(awk '/^Polls in all/{print $4 + $6 + $8 + $10}' explained)" = "$started"
test "$(grep -cE '^ *[0-9]+ +([0-9.]+s|-) ' explained)" = "$started"

# The largest round is accepted, and one more node is refused.
"$PROGRAM" run --nodes 10000 --sample 1000 --time-limit 1ms > out
expect_line out '^Messages:  10000000 sent'
status=0
"$PROGRAM" run --nodes 10001 --sample 1000 --time-limit 1ms 2> refusal || status=$?
test "$status" = 2
expect_line refusal '10,000,000.*--sample.*--timeout'

# The warning is out while a long stall is still running. This one would take minutes.
: > warned
"$PROGRAM" run --loss 100 --time-limit 100h > out 2> warned &
stalled=$!
for _ in $(seq 600); do
  if test -s warned; then break; fi
  sleep 0.1
done
kill "$stalled"
expect_line warned '^warning: if a run stalls'
test ! -s out
