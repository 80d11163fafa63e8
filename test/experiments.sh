#!/bin/sh
# The four experiments, at full size and on real threads, give what the plain tableau gave.
set -e
folder=$(mktemp -d)
trap 'rm -rf "$folder"' EXIT
stet build bench/experiments/main.stet -o "$folder/experiments" --quiet

cat > "$folder/expected" <<END
surface gave 4418387083731029892
monitored gave 5533271280233851015
scrambled gave 8837869242564090391
teleport gave 4805538304125448442
END

for mode in "" singly; do
  "$folder/experiments" $mode | diff "$folder/expected" -
done
