#!/bin/sh
exec test/support/run.sh bright_phrases
