#!/bin/sh
# Runs the C++ tests of gentle mutes. It builds its own library, since scripts run side by side.
set -eu

dir=dist/gentle_mutes
stet build --lib c follower.stet -o $dir
c++ -std=c++20 -O2 -Wall -Wextra -Werror -I$dir cpp/gentle_mutes.cpp $dir/libfollower.a -pthread -o $dir/tests
$dir/tests
