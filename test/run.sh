#!/bin/sh
# Tests the output and exit codes of the built program, $PROGRAM. It runs in an empty folder.
set -e
set -u

# Runs a command, saves what it prints in the files out and err, and checks its exit code.
expect_exit() {
  expected_code=$1
  shift
  code=0
  "$@" > out 2> err || code=$?
  if [ "$code" != "$expected_code" ]; then
    echo "$*: expected exit code $expected_code, but got $code: $(cat err)"
    exit 1
  fi
}

expect_text() {
  grep -qF -- "$2" "$1" || { echo "expected '$2' in $1, but got: $(cat "$1")"; exit 1; }
}

cat > tank.rules <<'RULES'
input batch from 0 to 100
  thick: rises from 40 to 80
output stirring in rpm from 0 to 30
  faster: rises from 0 to 30
rule loosen: if batch is thick then stirring is faster
RULES

expect_exit 0 "$PROGRAM" advise tank.rules batch=60
expect_text out 'stirring  18.33 rpm (exactly 55/3)'

expect_exit 1 "$PROGRAM" advise tank.rules batch=40
expect_text out 'no setting, because no rule applies'

expect_exit 2 "$PROGRAM" advise missing.rules
expect_text err 'no such file or folder'

expect_exit 0 "$PROGRAM" --help
expect_text out usage
