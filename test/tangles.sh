#!/bin/sh
# No layout may stall an optimized program. Each of these takes about a second, and the limit leaves
# room for a slow machine.
set -e

dir=$(mktemp -d)
trap 'rm -rf "$dir"' EXIT

stet build stress/tangles.stet -o "$dir/tangles"
ulimit -t 30
"$dir/tangles"
