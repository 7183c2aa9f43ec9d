#!/bin/sh
# Fails if a drawn fleet from a price list is slow or gets the wrong cost, in an optimized build.
set -e
stet build bench/price_lists.stet -o tmp/price_lists
tmp/price_lists
