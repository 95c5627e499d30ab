#!/bin/sh
# Runs the C++ tests of notes that end under the gate. It builds its own library, since scripts run side by side.
set -eu

dir=dist/endings
stet build --lib c follower.stet -o $dir
c++ -std=c++20 -O2 -Wall -Wextra -Werror -I$dir cpp/endings.cpp $dir/libfollower.a -pthread -o $dir/tests
$dir/tests
