#!/bin/sh
# Runs the C++ tests of the tuning and the gate setting. It builds its own library, since scripts run side by side.
set -eu

dir=dist/settings
stet build --lib c follower.stet -o $dir
c++ -std=c++20 -O2 -Wall -Wextra -Werror -I$dir cpp/settings.cpp $dir/libfollower.a -pthread -o $dir/tests
$dir/tests
