#!/bin/sh
exec test/support/run.sh whines
