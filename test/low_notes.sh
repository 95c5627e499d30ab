#!/bin/sh
exec test/support/run.sh low_notes
