#!/bin/sh
# Runs the built program, $PROGRAM, on the example in README.md.
set -eu
example=$(dirname "$0")/../example

"$PROGRAM" "$example/plan.json" state < "$example/check-ins.jsonl" > answers 2> reports

sed 's/"until":"[^"]*"/"until":"…"/' answers | diff - "$example/answers.jsonl"
grep -q '^P400 to 2.0: wave 1 of 3, 1 of 3 told to install' reports
