#!/bin/sh
# Tests aren't optimized, so only a built program can be held to the limits in seconds.
set -eu

scratch=$(mktemp -d)
trap 'rm -rf "$scratch"' EXIT

stet build bench/waits.stet -o "$scratch/waits"
"$scratch/waits"
