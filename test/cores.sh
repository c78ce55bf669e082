#!/bin/sh
# The built demo has to print the same on one core as on all of them.
set -e
if ! command -v taskset >/dev/null; then
  echo "taskset isn't installed" >"$SKIP_FILE"
  exit 0
fi

work=$(mktemp -d)
trap 'rm -r "$work"' EXIT
stet build demo/plate.stet -o "$work/plate"
first_core=$(taskset -cp $$ | sed 's/.*: *//; s/[-,].*//')
"$work/plate" >"$work/all"
taskset -c "$first_core" "$work/plate" >"$work/one"
cmp "$work/all" "$work/one"
grep -qxF "In the pipe: (6, 18) is outside the region" "$work/all"
