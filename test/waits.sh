#!/bin/sh
# The limits in timing/waits.stet are for an optimized build, which a .stet script here doesn't get.
set -e

scratch=$(mktemp -d)
trap 'rm -rf "$scratch"' EXIT

stet build timing/waits.stet -o "$scratch/waits"
"$scratch/waits"
