#!/bin/sh
# Only an optimized build has vector instructions. This runs a program with and without AVX-512.
# Each type of element adds to a build, so the scripts in test/ take two types each, side by side.
set -e

program=$1
dir=$(mktemp -d)
trap 'rm -rf "$dir"' EXIT

stet build "$program" -o "$dir/widest"
"$dir/widest"
stet build "$program" --no-avx512 -o "$dir/narrower"
"$dir/narrower"
