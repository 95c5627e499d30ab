#!/bin/sh
# Given a name and a C++ file, builds dist/NAME/program. Each name gets its own library, since scripts run side by side.
set -eu

dir=dist/$1
stet build --lib c follower.stet -o "$dir"
c++ -std=c++20 -O2 -Wall -Wextra -Werror -I"$dir" -Icpp -Itest/support \
  "$2" "$dir/libfollower.a" -pthread -o "$dir/program"
