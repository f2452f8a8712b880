#!/bin/sh
# Checks that a few ignored areas don't slow down the panels of a large figure, in a built program.
set -eu

stet build bench/figure.stet -o tmp/large_figure/figure
tmp/large_figure/figure
