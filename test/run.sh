#!/bin/sh
# Tests the output and exit codes of the built program, $PROGRAM. It runs in an empty folder.
set -eu

# Runs a command, saves what it prints in the files out and err, and checks its exit code.
expect_exit() {
  expected_code=$1
  shift
  code=0
  "$@" > out 2> err || code=$?
  if [ "$code" != "$expected_code" ]; then
    echo "$*: expected exit code $expected_code, but got $code: $(cat err)"
    exit 1
  fi
}

expect_text() {
  grep -qF -- "$2" "$1" || { echo "expected '$2' in $1, but got: $(cat "$1")"; exit 1; }
}

cat > family.mbox <<'MAIL'
From mama Sat Mar 14 09:00:00 2026
From: mama@example.org
Subject: Marked
Content-Type: text/plain; charset=utf-8

Bàbá ra ọkọ̀ tuntun. Ọkọ Bísí ti dé láti Èkó.

From tunde Sat May  9 09:00:00 2026
From: tunde@example.org
Subject: Unmarked

Mo ra oko tuntun.
MAIL

expect_exit 0 "$PROGRAM" list family.mbox
expect_text out Unmarked

expect_exit 0 "$PROGRAM" read family.mbox
expect_text out '1. ọkọ̀  (seen 1 time, 1 between ra and tuntun)'

expect_exit 2 "$PROGRAM" list missing
expect_text err 'no such file or directory'

expect_exit 0 "$PROGRAM" --help
expect_text out usage
