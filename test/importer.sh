#!/bin/sh
# Adds the package to a new project, as a user would. The package's own checks can pass while that
# project's fail.
set -eu

package=$PWD
folder=$(mktemp -d)
trap 'rm -rf "$folder"' EXIT
cd "$folder"
stet new . tool empty
stet add "$package" shaders/liveness

# README.md's example is proved, and prints what its comments say.
sed -n '/^```stet$/,/^```$/p' "$package/README.md" | grep -v '^```' > src/main.stet
stet prove
stet run src/main.stet > printed.txt
sed -n 's|, since .*||; s|.*Console.print.*// ||p' src/main.stet | diff - printed.txt

# Every type and constant of a public module can be imported from the main one.
names=$(grep -l '^pub module' "$package"/*.stet | while read -r module; do
  sed -n -E 's/^pub (type|data|table|const) ([A-Za-z0-9_]+).*/\2,/p' "$module"
done | sort -u)
printf 'import shaders/liveness { %s }\n\nfn main() {}\n' "$(echo $names)" > src/main.stet
stet check
