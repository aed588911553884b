#!/bin/sh
# Builds programs with real providers. Stet lets a test's fakes do what a program's providers may
# not, so only an importing program shows what the ports allow.
set -eu
. test/importing.sh

# Moves to a copy of the project in this folder. The package is added before the source is there,
# since `stet add` fails if the code needs a grant that it doesn't have yet.
enter_copy_of() {
  mkdir -p "$scratch/$1"
  cd "$scratch/$1"
  cp "$package/$1/package.stet" .
  add_rerate
  cp -R "$package/$1/src" .
}

enter_copy_of tests/importers
test "$(stet run src/counting/main.stet)" = "$(printf 'call 1\n1.56 from 2026-07-01')"
stet build src/http/main.stet --dev -o tmp/http
stet check src/busy/main.stet

enter_copy_of examples/postgres
stet build src/main.stet --dev -o tmp/postgres
