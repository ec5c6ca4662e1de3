#!/bin/sh
# The time limits are for an optimized program, and a .stet script gets a development build, in which
# these calls take over twice as long.
set -e
stet build test/turns.stet -o tmp/turns
tmp/turns --full
