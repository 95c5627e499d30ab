#!/bin/sh
# Builds the library for C++, and runs the C++ tests against it. It runs in the package's folder.
set -eu

stet build --lib c follower.stet -o dist/c
compile() {
  c++ -std=c++20 -O2 -Wall -Wextra -Werror -Idist/c "cpp/$1.cpp" dist/c/libfollower.a -pthread -o "dist/$1"
}

compile tests
dist/tests

compile follow
python3 -B cpp/test_follow.py dist/follow
