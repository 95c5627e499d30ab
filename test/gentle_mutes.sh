#!/bin/sh
exec test/support/run.sh gentle_mutes
