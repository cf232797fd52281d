#!/bin/sh
# Tests the output and exit codes of the built program, $PROGRAM. It runs in an empty folder.
set -eu

# Runs a command, saves what it prints in the files out and err, and checks its exit code.
expect_exit() {
  expected_code=$1
  shift
  code=0
  "$@" > out 2> err || code=$?
  if [ "$code" != "$expected_code" ]; then
    echo "$*: expected exit code $expected_code, but got $code: $(cat err)"
    exit 1
  fi
}

expect_text() {
  grep -qF -- "$2" "$1" || { echo "expected '$2' in $1, but got: $(cat "$1")"; exit 1; }
}

cat > van.json <<'END'
{"closed_through": "2025-12",
 "policy": {"materiality": 50, "supplier_credits": "future_only"},
 "assets": [{"id": "van", "components": [{
   "id": "body",
   "terms": {"cost": 100, "start": "2026-01", "life_months": 3, "method": "straight_line"}}]}]}
END
expect_exit 0 "$PROGRAM" van.json --format json
expect_text out '"charge": 33.34'

expect_exit 0 "$PROGRAM" van.json --close 2026-01 --format book
mv out next.json
expect_exit 0 "$PROGRAM" next.json --close 2026-02 --format json
expect_text out '"debit": 33.34'
expect_exit 1 "$PROGRAM" next.json --close 2026-01

echo '{' > broken.json
expect_exit 1 "$PROGRAM" broken.json

expect_exit 2 "$PROGRAM" missing
expect_text err 'no such file or folder'

expect_exit 0 "$PROGRAM" --help
expect_text out usage
