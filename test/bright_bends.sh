#!/bin/sh
# Runs the C++ tests of bends on a bright string. It builds its own library, since scripts run side by side.
set -eu

dir=dist/bright_bends
stet build --lib c follower.stet -o $dir
c++ -std=c++20 -O2 -Wall -Wextra -Werror -I$dir cpp/bright_bends.cpp $dir/libfollower.a -pthread -o $dir/tests
$dir/tests
