#!/bin/sh
# Adds the package to a new project, and runs and proves the README's example there. A user's project
# proves the package's guards again, without the saved proofs, and may do it by another route.
# Run it from the package's folder. It takes about two minutes.
set -e

package=$PWD
folder=$(mktemp -d)
trap 'rm -r "$folder"' EXIT

mkdir "$folder/user"
cd "$folder/user"
stet new . tool empty
stet add "$package" vision/overlap
sed -n '/^```stet/,/^```$/p' "$package/README.md" | grep -v '```' > src/main.stet

test "$(stet run src/main.stet)" = "[0, 2] [0, 0, 1]
0.5"
stet prove
