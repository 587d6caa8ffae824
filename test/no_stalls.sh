#!/bin/sh
# A .stet script would be run without optimizing. These checks are of time, so they're built first.
set -eu

folder=$(mktemp -d)
trap 'rm -rf "$folder"' EXIT
stet build timing/no_stalls.stet -o "$folder/no_stalls"
"$folder/no_stalls"
