#!/bin/sh
# Each sale in bench/shops.stet has to take under a second, whatever its prices, fees, terms and
# listing. That's the time for an optimized build, which a script in Stet doesn't get.
set -eu

stet build bench/arrangements.stet -o tmp/arrangements
tmp/arrangements 100
