#!/bin/sh
# Adds the package to a new project, and runs and proves the README's examples there. A user's
# project proves the package's guards again, without the saved proofs, and may do it by another
# route. Run it from the package's folder. It takes about two minutes.
set -e

package=$PWD
folder=$(mktemp -d)
trap 'rm -r "$folder"' EXIT

mkdir "$folder/user"
cd "$folder/user"
stet new . tool empty
stet add "$package" vision/overlap

# Takes the example's number, and what it should print.
try_example() {
  awk -v wanted="$1" '/^```/ { inside = /stet/ && ++seen == wanted; next } inside' \
    "$package/README.md" > src/main.stet
  test "$(stet run src/main.stet)" = "$2"
  stet prove
}

try_example 1 "[0, 2] [0, 0, 1]
0.5
104 198 305 362"
try_example 2 "0.670
0.7 1"
