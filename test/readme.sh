#!/bin/sh
# Runs each of README.md's examples in a new program that adds the package, and compares what it
# prints with the text under it. Some code compiles only inside this project, so it's tried outside.
set -eu

package=$PWD
work=$(mktemp -d)
trap 'rm -rf "$work"' EXIT
mkdir "$work/examples"

# Any block that isn't an example's output counts as an example, so that none is passed over.
awk -v folder="$work/examples" '
  /^ *```/ && file { file = ""; next }
  /^ *```text$/ { file = folder "/line-" line ".txt"; next }
  /^ *```/ { line = NR; file = folder "/line-" line ".stet"; next }
  file { print > file }
' README.md

cd "$work"
stet new program tool empty
cd program
stet add "$package" local/giveaway

status=0
for example in "$work"/examples/*.stet; do
  cp "$example" src/main.stet
  if ! stet run src/main.stet > ../printed || ! diff "${example%.stet}.txt" ../printed; then
    echo "README.md's example at $(basename "$example" .stet) doesn't run as shown"
    status=1
  fi
done

exit $status
