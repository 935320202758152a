#!/bin/sh
exec sh stress/run.sh stress/u8_f32.stet
