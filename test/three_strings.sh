#!/bin/sh
# Runs the C++ tests of changing strings beside a quiet one. It builds its own library, since scripts run side by side.
set -eu

dir=dist/three_strings
stet build --lib c follower.stet -o $dir
c++ -std=c++20 -O2 -Wall -Wextra -Werror -I$dir cpp/three_strings.cpp $dir/libfollower.a -pthread -o $dir/tests
$dir/tests
