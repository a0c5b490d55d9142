#!/bin/sh
# Adds the package to a new project, and releases a program that calls all of it. A user's release
# checks things that the package's own doesn't, such as its copy of each generic function.
set -eu

package=$PWD
program=$package/examples/every_call.stet

for name in $(sed -En 's/^pub (inline |simd )?fn ([A-Za-z]+\.)?([a-z_0-9]+).*/\3/p' gapsort.stet plan.stet); do
  grep -q "\.$name(" "$program" || { echo "$program has to call $name"; exit 1; }
done

project=$(mktemp -d)
trap 'rm -rf "$project"' EXIT
cd "$project"
stet new . tool empty

# A user mustn't be warned of any guard or loop that isn't proved.
stet add "$package" club/gapsort >added.txt 2>&1 || { cat added.txt; exit 1; }
if grep -E 'guard|loop' added.txt; then exit 1; fi

# README.md's example has to print just what README.md shows.
readme_block() { sed -n '/^```'"$1"'$/,/^```$/p' "$package/README.md" | grep -v '^```'; }
readme_block stet >src/main.stet
readme_block output >shown.txt
stet run src/main.stet >printed.txt
diff shown.txt printed.txt

sed 's,^import gapsort,import club/gapsort,' "$program" >src/main.stet
stet release
out/main >printed.txt
diff - printed.txt <<END
32 bytes
visited 7
visited 42
visited 42
down to 42
down to 42
down to 7
found 42
lowest -10
then 7
then 42
then 42
tight 3
tight 9
best 9
best 3
tight 3
tight 9
best 9
best 3
END
