#!/bin/sh
# A .stet script gets a development build, which has no vector code. This runs the same comparisons,
# and some more, on the code that users get. Any arguments are options for the build.
exec test/support/run_optimized.sh 'test/*.stet test/optimized/*.stet' "$@"
