#!/bin/sh
# Runs tests/parcel_ties.stet in an optimized build, where it takes seconds and not minutes.
set -eu

stet build tests/parcel_ties.stet -o tmp/parcel_ties
tmp/parcel_ties
