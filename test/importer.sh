#!/bin/sh
# Adds the package to a new project, and releases a program that calls it. A user's release checks
# things that the package's own doesn't, such as its copy of each generic function.
set -eu

package=$PWD
project=$(mktemp -d)
trap 'rm -rf "$project"' EXIT
cd "$project"

stet new . tool empty
stet add "$package" club/gapsort
sed 's,^import gapsort,import club/gapsort,' "$package/test/importer/main.stet" >src/main.stet
stet release
test "$(out/main | tr '\n' ' ')" = "7 42 42 "
