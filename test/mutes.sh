#!/bin/sh
# Runs the C++ tests of mutes. It builds its own library, since scripts run side by side.
set -eu

dir=dist/mutes
stet build --lib c follower.stet -o $dir
c++ -std=c++20 -O2 -Wall -Wextra -Werror -I$dir cpp/mutes.cpp $dir/libfollower.a -pthread -o $dir/tests
$dir/tests
