#!/bin/sh
# Run this by hand, from the top of the project. It takes some minutes.
exec sh stress/hosts.sh
