#!/bin/sh
# Tests the output and exit codes of the built program, $PROGRAM. It runs in an empty folder.
set -eu

# Runs a command, saves what it prints in the files out and err, and checks its exit code.
expect_exit() {
  expected_code=$1
  shift
  code=0
  "$@" > out 2> err || code=$?
  if [ "$code" != "$expected_code" ]; then
    echo "$*: expected exit code $expected_code, but got $code: $(cat err)"
    exit 1
  fi
}

expect_text() {
  grep -qF -- "$2" "$1" || { echo "expected '$2' in $1, but got: $(cat "$1")"; exit 1; }
}

cat > bounces <<'END'
From MAILER-DAEMON Mon Mar  2 09:00:00 2026
Date: Mon, 2 Mar 2026 09:00:00 +0000
Content-Type: message/delivery-status

Final-Recipient: rfc822; ann@example.com
Action: failed
Status: 5.1.1

END

expect_exit 0 "$PROGRAM" update states bounces
expect_text out 'ann@example.com: active -> retry, count 1'

# The states hold people's addresses.
ls -l states > out
expect_text out -rw-------

expect_exit 2 "$PROGRAM" update states missing
expect_text err 'no such file or folder'

expect_exit 0 "$PROGRAM" --help
expect_text out usage
