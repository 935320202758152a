#!/bin/sh
# Only an optimized build has vector instructions. This checks them with and without AVX-512.
set -e

program=${1:-stress/main.stet}
dir=$(mktemp -d)
trap 'rm -rf "$dir"' EXIT

stet build "$program" -o "$dir/widest"
"$dir/widest"
stet build "$program" --no-avx512 -o "$dir/narrower"
"$dir/narrower"
