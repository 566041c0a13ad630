#!/bin/sh
# Tests the output and exit codes of the built program, $PROGRAM.
set -eu

scratch=$(mktemp -d)
trap 'rm -rf "$scratch"' EXIT
cp "$(dirname "$0")/../examples/trust.json" "$scratch"
cd "$scratch"

# Runs a command, saves what it prints in the files out and err, and checks its exit code.
expect_exit() {
  expected_code=$1
  shift
  code=0
  "$@" > out 2> err || code=$?
  if [ "$code" != "$expected_code" ]; then
    echo "$*: expected exit code $expected_code, but got $code: $(cat err)"
    exit 1
  fi
}

expect_text() {
  grep -qF -- "$2" "$1" || { echo "expected '$2' in $1, but got: $(cat "$1")"; exit 1; }
}

expect_exit 0 "$PROGRAM" plan trust.json --on 2027-01-06
expect_text out 'Chain 1 houses 3 households'

expect_exit 0 "$PROGRAM" next trust.json --on 2027-01-06
expect_text out 'Chain 1: offer 4 Alder Close to Okafor'

expect_exit 0 "$PROGRAM" needs - --on 2027-01-06 < trust.json
expect_text out '2: Mia, Noah + Pia'

expect_exit 1 "$PROGRAM" plan trust.json --on 2025-01-01
expect_text err 'household Haddad starts waiting after the date of the plan'

expect_exit 2 "$PROGRAM" plan missing --on 2027-01-06
expect_text err 'no such file or folder'

# With standard output closed, the offers are lost, and the exit code has to say so.
expect_exit 3 sh -c '"$PROGRAM" plan trust.json --on 2027-01-06 >&-'
expect_text err 'the output is incomplete'

expect_exit 0 "$PROGRAM" --help
expect_text out usage
