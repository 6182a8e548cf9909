#!/bin/sh
# Tests the output and exit codes of the built program, $PROGRAM. It runs in an empty folder.
set -eu

# Runs a command, saves what it prints in the files out and err, and checks its exit code.
expect_exit() {
  expected_code=$1
  shift
  code=0
  "$@" > out 2> err || code=$?
  if [ "$code" != "$expected_code" ]; then
    echo "$*: expected exit code $expected_code, but got $code: $(cat err)"
    exit 1
  fi
}

expect_text() {
  grep -qF -- "$2" "$1" || { echo "expected '$2' in $1, but got: $(cat "$1")"; exit 1; }
}

printf 'people: Ana, Ben, Cai\n9:30 Ben, Cai\n9:00 Ana, Ben\n' > in
expect_exit 0 "$PROGRAM" in --from Ana
expect_text out 'Ana → Ben 09:00 → Cai 09:30'

expect_exit 2 "$PROGRAM" missing --from Ana
expect_text err 'no such file or folder'

expect_exit 0 "$PROGRAM" --help
expect_text out usage
expect_text out '09:00-09:50'
expect_text out '[Seminar]'

cp in list
expect_exit 2 "$PROGRAM" - --from Ana -o list < list
expect_text err '--out would replace the list'
cmp list in

expect_exit 0 "$PROGRAM" in --from Ana -o /dev/stdout
[ "$(tail -n 1 out)" = '</svg>' ] || { echo "the film ends with: $(tail -n 1 out)"; exit 1; }
