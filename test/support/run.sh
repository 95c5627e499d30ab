#!/bin/sh
# Builds the library and one C++ suite, and runs that. Run it from the project's top, with the suite's name.
#
# Each suite has a script in test/ that only calls this, because `stet test --scripts` runs those side by side, and each
# should take under a minute.
set -eu

test/support/build.sh "$1" "test/suites/$1.cpp"
"dist/$1/program"
