#!/bin/sh
# Times mean little without optimization, so this builds its own program.
set -e
mkdir -p tmp
stet build bench/checks/repack_frames.stet -o tmp/repack_frames
tmp/repack_frames
