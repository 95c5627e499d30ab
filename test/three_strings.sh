#!/bin/sh
exec test/support/run.sh three_strings
