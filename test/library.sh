#!/bin/sh
# Adds the library to a new project, as its users would, and runs README.md's example there.
set -eu

library=$(cd "$(dirname "$0")/.." && pwd)
work=$(mktemp -d)
trap 'rm -rf "$work"' EXIT

stet new "$work/user" tool empty
cd "$work/user"
stet add "$library" me/quota
sed -n '/^```stet$/,/^```$/{/^```/!p;}' "$library/README.md" > src/main.stet
stet run src/main.stet > printed
printf 'ann pays 10\nbob pays 15\n' | diff - printed
