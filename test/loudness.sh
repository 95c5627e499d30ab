#!/bin/sh
exec test/support/run.sh loudness
