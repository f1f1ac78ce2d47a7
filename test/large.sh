#!/bin/sh
# Runs the benchmark, which checks its own counts, and that canceling ignores unaffected tasks.
set -e
stet build bench/main.stet -o tmp/bench
tmp/bench
