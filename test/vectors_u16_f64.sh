#!/bin/sh
exec sh stress/run.sh stress/u16_f64.stet
