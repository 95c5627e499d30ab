#!/bin/sh
# Runs the C++ tests that a pick makes no note flare up. It builds its own library, since scripts run side by side.
set -eu

dir=dist/flares
stet build --lib c follower.stet -o $dir
c++ -std=c++20 -O2 -Wall -Wextra -Werror -I$dir cpp/loudness.cpp $dir/libfollower.a -pthread -o $dir/tests
$dir/tests flares
