#!/bin/sh
# Checks that README.md's example builds, and prints what's shown after it.
set -eu

# Prints the first block in a language that comes under the example's heading.
block() {
  sed '1,/^## Play a synthesizer$/d' README.md | sed "1,/^\`\`\`$1\$/d" | sed '/^```$/,$d'
}

mkdir -p dist
block cpp > dist/readme.cpp
test/support/build.sh readme dist/readme.cpp
dist/readme/program > dist/readme/printed
block text | diff - dist/readme/printed
