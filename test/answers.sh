#!/bin/sh
# The long runs that speed.sh times give their known answers, on an optimized build.
set -e
folder=$(mktemp -d)
trap 'rm -rf "$folder"' EXIT
stet build tests/long_runs/answers.stet -o "$folder/answers" --quiet
"$folder/answers"
