#!/bin/sh
# Wherever a call is canceled, the array keeps its points.
exec test/cancel/run.sh anywhere
