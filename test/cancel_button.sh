#!/bin/sh
# Whenever another thread cancels a call, the array keeps its points.
exec test/cancel/run.sh button 10000 20000
