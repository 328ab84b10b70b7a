#!/bin/sh
# Times a hard graph with some 300,000 switch cases on one core, where README.md gives a time too.
set -eu

folder=$(mktemp -d)
trap 'rm -rf "$folder"' EXIT
stet build test/cases.stet -o "$folder/cases"
STET_CORES=1 "$folder/cases" 64
