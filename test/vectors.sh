#!/bin/sh
# Only an optimized build has vector instructions. This checks them with and without AVX-512.
set -e

dir=$(mktemp -d)
trap 'rm -rf "$dir"' EXIT

stet build stress/main.stet -o "$dir/widest"
"$dir/widest"
stet build stress/main.stet --no-avx512 -o "$dir/narrower"
"$dir/narrower"
