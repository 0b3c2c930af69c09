#!/bin/sh
# Times the largest editions, which needs an optimized build.
set -eu

stet build bench/limits.stet -o tmp/limits
tmp/limits
