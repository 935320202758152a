#!/bin/sh
# slow/large_elements.sh does the same with optimized builds.
exec sh stress/hosts.sh --dev
