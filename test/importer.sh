#!/bin/sh
# A new program can add the package, and release README.md's example.
set -e
package=$PWD
folder=$(mktemp -d)
trap 'rm -rf "$folder"' EXIT
stet new "$folder/program" tool empty
cd "$folder/program"
stet add "$package" quantum/stabilizer
sed -n '/^```stet$/,/^```$/p' "$package/README.md" | grep -v '^```' > src/main.stet
stet release > "$folder/log" 2>&1 || { cat "$folder/log"; exit 1; }

# A release that has to prove the package takes a minute or more, and not seconds.
if grep '^Proved' "$folder/log"; then
  echo "its release proved our claims again: make each function with a proved require internal"
  exit 1
fi

case $(out/main | tr '\n' ' ') in
  "+XX +ZZ true 00 " | "+XX +ZZ true 11 ") ;;
  *) echo "the example didn't print what its comments say"; exit 1 ;;
esac
