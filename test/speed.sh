#!/bin/sh
# The plain way to measure, reset or compare is about as fast as the roundabout one. A .stet script
# wouldn't be optimized, so this builds one.
set -e
folder=$(mktemp -d)
trap 'rm -rf "$folder"' EXIT
stet build tests/long_runs/speed.stet -o "$folder/speed" --quiet
"$folder/speed"
