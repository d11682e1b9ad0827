#!/bin/sh
# Runs test/agreement.stet, optimized, on 400 times as many pairs. Run it from the project's top
# after a change to either search.
set -eu

stet build test/agreement.stet -o tmp/agreement
tmp/agreement 400
