#!/bin/sh
set -eu

test/support/build.sh sample_caller cpp/follow.cpp
python3 -B test/suites/sample_caller.py dist/sample_caller/program
