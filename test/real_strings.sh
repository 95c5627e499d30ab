#!/bin/sh
exec test/support/run.sh real_strings
