#!/bin/sh
# Follows the README's steps in a new project, which has only the grant that they give it.
set -eu

package=$PWD
project=$(mktemp -d)
trap 'rm -rf "$project"' EXIT

stet new "$project" tool empty
cd "$project"
stet add "$package" insurer/rerate
echo '  may use tasks' >> package.stet
sed -n '/^```stet$/,/^```$/p' "$package/README.md" | grep -v '^```' > src/main.stet

test "$(stet run src/main.stet)" = '0.80 from 2026-07-01'
