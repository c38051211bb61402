#!/bin/sh
# Runs the scripts in test/ at lengths that would take the gate too long. Start it at the project's top.
set -e
stet build
export SITE=site/tmp/site
test/long_run.py 60
test/long_run.py 60 --random
test/graphics_reset.py --gpu
test/drawn_faults.py 30
