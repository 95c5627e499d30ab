#!/bin/sh
# Runs the C++ tests of notes under drop D. It builds its own library, since scripts run side by side.
set -eu

dir=dist/low_notes
stet build --lib c follower.stet -o $dir
c++ -std=c++20 -O2 -Wall -Wextra -Werror -I$dir cpp/low_notes.cpp $dir/libfollower.a -pthread -o $dir/tests
$dir/tests
