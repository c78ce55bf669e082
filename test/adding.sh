#!/bin/sh
# Adding walks has to take about as long as those walks alone.
set -e
work=$(mktemp -d)
trap 'rm -r "$work"' EXIT
stet build bench/adding.stet -o "$work/adding"
"$work/adding"
