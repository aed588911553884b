#!/bin/sh
# Follows the README's steps in a new project.
set -eu
. test/importing.sh

stet new "$scratch" tool empty
cd "$scratch"
add_rerate
sed -n '/^```stet$/,/^```$/p' "$package/README.md" | grep -v '^```' > src/main.stet

test "$(stet run src/main.stet)" = '0.80 from 2026-07-01'
