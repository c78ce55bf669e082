#!/bin/sh
# A hole whose ends miss by rounding has to take about as long as one whose ends are equal.
set -e
work=$(mktemp -d)
trap 'rm -r "$work"' EXIT
stet build bench/joints.stet -o "$work/joints"
"$work/joints"
