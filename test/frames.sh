#!/bin/sh
# Times mean little without optimization, so this builds its own program.
set -e
mkdir -p tmp
stet build bench/checks/frames.stet -o tmp/frames
tmp/frames
