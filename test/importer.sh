#!/bin/sh
# Adds the package to a new project, as a user would. The package's own checks can pass while that
# project's fail.
set -eu

package=$PWD
folder=$(mktemp -d)
trap 'rm -rf "$folder"' EXIT
cd "$folder"
stet new . tool empty
stet add "$package" shaders/liveness

# README.md's example is proved, and prints what its comments say.
sed -n '/^```stet$/,/^```$/p' "$package/README.md" | grep -v '^```' > src/main.stet
stet prove
stet run src/main.stet > printed.txt
sed -n 's|.*Console.print.*// \([^,]*\).*|\1|p' src/main.stet | diff - printed.txt
