#!/bin/sh
exec test/support/run.sh string_changes
