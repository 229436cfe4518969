#!/bin/sh
# Checks recordings at full size. It needs an optimized build to take seconds and not a minute.
set -e
folder=$(mktemp -d)
trap 'rm -r "$folder"' EXIT
stet build tests/long_run.stet -o "$folder/long_run" > /dev/null
"$folder/long_run"
