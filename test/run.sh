#!/bin/sh
# Tests the output and exit codes of the built program, $PROGRAM. It runs in an empty folder.
set -eu

# Runs a command, saves what it prints in the files out and err, and checks its exit code.
expect_exit() {
  expected_code=$1
  shift
  code=0
  "$@" > out 2> err || code=$?
  if [ "$code" != "$expected_code" ]; then
    echo "$*: expected exit code $expected_code, but got $code: $(cat err)"
    exit 1
  fi
}

expect_text() {
  grep -qF -- "$2" "$1" || { echo "expected '$2' in $1, but got: $(cat "$1")"; exit 1; }
}

examples=$(dirname "$0")/../examples

expect_exit 0 "$PROGRAM" "$examples/catalog.json" "$examples/upgrade.json"
[ "$(grep -c '^reboot$' out)" = 2 ]

expect_exit 0 "$PROGRAM" "$examples/catalog.json" "$examples/get.json"
expect_text err 'Also added: [firmware, raid-2].'

expect_exit 1 "$PROGRAM" "$examples/catalog.json" "$examples/blocked.json"
expect_text err 'but for the withdrawal of [tls-2]'

expect_exit 2 "$PROGRAM" "$examples/catalog.json" missing
expect_text err 'no such file or folder'

echo '{"installed": ["kernel-2", "raid-2"], "wanted": ["kernel-2", "raid-1"]}' > hard.json
expect_exit 3 "$PROGRAM" "$examples/catalog.json" hard.json --max-tries 1
expect_text err 'gave up'

expect_exit 0 "$PROGRAM" --help
expect_text out usage
