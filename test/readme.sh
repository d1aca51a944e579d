#!/bin/sh
# Follows README.md as a newcomer would, and checks that its examples print what it says.
set -eu
. test/support/caller.sh

# Prints the lines of README.md's blocks in the language $1.
blocks() {
  awk -v fence='```'"$1" '/^```/ { is_wanted = $0 == fence; next } is_wanted' "$package/README.md"
}

cd "$scratch"
ln -s "$package" systx
eval "$(blocks sh | sed '$d')" > /dev/null
run=$(blocks sh | tail -n 1)

examples 'no heading' > src/main.stet
$run > printed
blocks text | diff - printed

examples . > src/main.stet
$run > printed
{ blocks text && echo 2.0 && echo signal 17; } | diff - printed
