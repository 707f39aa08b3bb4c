#!/bin/sh
# Checks how long peeling takes, in the code that users get. Any arguments are options for the build.
exec test/support/run_optimized.sh 'test/timed/*.stet' "$@"
