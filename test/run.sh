#!/bin/sh
# Runs the built program, $PROGRAM, on the example in README.md.
set -eu
example=$(dirname "$0")/../example

"$PROGRAM" "$example/plan.json" state < "$example/check-ins.jsonl" > answers

sed 's/"until":"[^"]*"/"until":"…"/' answers | diff - "$example/answers.jsonl"
