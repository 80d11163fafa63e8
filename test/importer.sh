#!/bin/sh
# A new program can add the package, and release README.md's examples.
set -e
package=$PWD
folder=$(mktemp -d)
trap 'rm -rf "$folder"' EXIT
stet new "$folder/program" tool empty
cd "$folder/program"
stet add "$package" quantum/stabilizer

# Takes the example's number, and what it should print.
try_example() {
  awk -v wanted="$1" '/^```$/ { on = 0 } on { print } /^```stet$/ { on = ++seen == wanted }' \
    "$package/README.md" > src/main.stet
  stet release > "$folder/log" 2>&1 || { cat "$folder/log"; exit 1; }

  # A release that has to prove the package takes a minute or more, and not seconds.
  if grep '^Proved' "$folder/log"; then
    echo "its release proved our claims again: make each function with a proved require internal"
    exit 1
  fi

  if ! out/main | tr '\n' ' ' | grep -Eqx "$2"; then
    echo "example $1 didn't print what its comments say"
    exit 1
  fi
}

try_example 1 '(00|11) \+XX \+ZZ true '
try_example 2 '\[1, 1, 1, 0\] needs \+Y2 true '
