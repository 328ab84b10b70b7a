#!/bin/sh
# Times graphs with up to some 300,000 switch cases on one core, where README.md gives a time too.
set -eu

folder=$(mktemp -d)
trap 'rm -rf "$folder"' EXIT
stet build test/cases.stet -o "$folder/cases"
stet build test/thick.stet -o "$folder/thick"
STET_CORES=1 "$folder/cases" 64
STET_CORES=1 "$folder/thick" 1 64
