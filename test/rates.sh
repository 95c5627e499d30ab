#!/bin/sh
exec test/support/run.sh rates
