#!/bin/sh
# Runs the benchmark, which checks:
# - the events and results of each large load, including a runaway page and a very deep tree
# - that a page flooded with omissions lists or counts each of them once
# - that canceling doesn't pay for the tasks that it doesn't affect
# - that a turn doesn't pay for the children that are waiting
# - that a push inside an attempt or a group doesn't copy its list
set -e
stet build bench/main.stet -o tmp/bench
tmp/bench
