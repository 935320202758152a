#!/bin/sh
exec sh stress/run.sh stress/rgb_int.stet
