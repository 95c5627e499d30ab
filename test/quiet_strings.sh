#!/bin/sh
exec test/support/run.sh quiet_strings
