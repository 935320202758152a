#!/bin/sh
# No layout may stall an optimized program. Each should take at most 2 s of the processor.
set -e

dir=$(mktemp -d)
trap 'rm -rf "$dir"' EXIT

stet build stress/tangles.stet -o "$dir/tangles"
ulimit -t 12
"$dir/tangles"
